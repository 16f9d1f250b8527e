// Proofs that a giant learns nothing of the pouch or of the other hands. Nothing here is ever run.
//
// They compare two days that differ only in what's hidden from one giant. Such days start alike,
// they stay alike through the same moves, and they give that giant the same view.
import ./clouds { Cloud }
import ./day { Day, Move, Refusal }
import ./seats { Seat }
import ./view
import ./weathers { Weather }

// The days agree on all that lies open on the table, and on the watcher's own hand.
pub spec fn look_alike(a: Day, b: Day, watcher: Seat) -> Bool {
  a.hands[Int(watcher)] == b.hands[Int(watcher)]
    and a.weather == b.weather
    and a.sky == b.sky
    and a.history == b.history
    and a.turn == b.turn
    and a.ends_at == b.ends_at
    and a.has_picked == b.has_picked
    and a.caller == b.caller
}

pub proof fn a_deal_shows_only_your_own_hand(
  a: [Cloud],
  b: [Cloud],
  first: Seat,
  weather: Weather,
  watcher: Seat,
) {
  require a.size >= 59 and b.size >= 59

  spec from = 9 * Int(watcher)
  claim if a[from..from + 9] == b[from..from + 9] {
    look_alike(Day.deal(a, first, weather), Day.deal(b, first, weather), watcher)
  }
}

// A move shows only itself. A draw also shows the cloud, to the giant who draws it.
pub fn a_move_shows_no_secret(
  take a: Day,
  take b: Day,
  move: Move,
  watcher: Seat,
) -> ProofOnly<Bool> fails nothing {
  claim result

  spec were_alike = look_alike(a, b, watcher)
  spec sees_another_cloud =
    move is :draw and a.sky.over == watcher and a.pouch.last() != b.pouch.last()
  a.play(move) catch _ { return proof_only(true) }
  b.play(move) catch _ { return proof_only(true) }
  spec kept = were_alike and not sees_another_cloud
  prove if kept { a.sky.drifting == b.sky.drifting }
  proof_only(not were_alike or sees_another_cloud or look_alike(a, b, watcher))
}

// Whether a move is refused, and the reason that's given, tell the mover nothing new.
pub fn a_refusal_shows_no_secret(take a: Day, take b: Day, move: Move) -> ProofOnly<Bool>
    fails nothing {
  claim result

  spec were_alike = look_alike(a, b, a.sky.over)
  one = refusal_of(edit a, move)
  other = refusal_of(edit b, move)
  proof_only(not were_alike or one == other)
}

fn refusal_of(edit today: Day, move: Move) -> Refusal? {
  today.play(move) catch reason { return reason }
  none
}

pub proof fn a_view_shows_no_secret(a: Day, b: Day) {
  require look_alike(a, b, a.sky.over)

  claim view.of(a) == view.of(b)
}
