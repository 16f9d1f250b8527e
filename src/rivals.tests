import random
import ./day { Day, Event }
import ./forecast
import ./helpers { at_hour_four, cards, cloud, nearly, pass, scattered, staged }
import ./seats { Seat }
import ./weathers { Weather }

fn next_move(today: Day) -> Move { choose(view.of(today)) }

test "a rival takes the cloud that finishes a set, and calls" {
  var today = at_hour_four(scattered, nearly, scattered, draws: "F1")
  pass(edit today)

  // Any of the fleeces aloft would do, and F9 is the one that's due to soak Grom.
  expect next_move(today) == :grab(cloud("F9"))
  today.play(next_move(today))

  // F9 F10 V11 F12 is now a front, so this leaves only A1.
  expect next_move(today) == :call(cloud("F3"))
}

test "a rival leaves a useless cloud, and drops its heaviest stray" {
  var today = staged(scattered, "B1 C2 H3 M4 F1 F2 F3 A8 V12", scattered, draws: "S7")
  today.play(:draw)
  today.play(:drop(cloud("M11")))
  expect next_move(today) == :draw
  today.play(:draw)
  expect next_move(today) == :drop(cloud("V12"))
}

// Both sets are made, and one of the two strays has to go.
fn choice_between(strays: Str, seat: Seat, history: [Event], weather: Weather = :calm) -> Move {
  choose(View {
    weather,
    seat,
    hand: cards("B1 B1 B1 B1 C14 C14 C14 C14 {strays}"),
    sky: [],
    phase: :dropping,
    turn: 10,
    turns_after: 19,
    caller: none,
    history,
  })
}

test "a rival holds back the kind that you collect" {
  seat = each(Seat.grom, :hulda)
  expect choice_between("F7 V6", seat, []) == :drop(cloud("F7"))
  expect choice_between("F7 V6", seat, [:grabbed(:you, cloud("F1"))]) == :drop(cloud("V6"))
}

test "in fog, a rival defends against your bank, and not against a front" {
  // From Hulda, V6 would come as a 7, next to your 6, and F5 as the 6 that you have already.
  took: List<Event> = [:grabbed(:you, cloud("A6"))]
  expect choice_between("V6 F5", :hulda, took) == :drop(cloud("F5"))
  expect choice_between("V6 F5", :hulda, took, :fog) == :drop(cloud("V6"))
  expect choice_between("A6 F5", :hulda, took, :fog) == :drop(cloud("F5"))
}

// A giant's choice on the first turn of a day. With ten clouds in the hand, that's a drop.
fn early_choice(hand: Str, aloft: Str, weather: Weather) -> Move {
  held = cards(hand)
  choose(View {
    weather,
    seat: each(Seat.all),
    hand: held,
    sky: cards(aloft),
    phase: if held.size == 10 { :dropping } else { :picking },
    turn: 0,
    turns_after: 29,
    caller: none,
    history: [],
  })
}

test "in fog, a giant takes a cloud for a bank, and not for a front" {
  hand = "A9 B10 C11 F1 F2 F5 H1 M2 S5"
  expect early_choice(hand, "V8", :calm) == :grab(cloud("V8"))
  expect early_choice(hand, "V8", :fog) == :draw
  expect early_choice(hand, "V8 F3", :fog) == :grab(cloud("F3"))
}

test "in a gale, a giant takes the fifth cloud of a set" {
  expect early_choice("F3 F6 F9 F12 A1 B1 C1 H2 M2", "F11", :gale) == :grab(cloud("F11"))
  expect early_choice("A8 B9 C10 F11 V1 S1 C1 H2 M2", "H12", :gale) == :grab(cloud("H12"))
}

test "in a gale, a giant doesn't collect a second set, since nine clouds have no room for it" {
  bank = "F1 F1 F2 F2 F2"
  expect early_choice("{bank} V7 V9 V11 A4", "V8", :calm) == :grab(cloud("V8"))
  expect early_choice("{bank} V7 V9 V11 A4", "V11", :gale) == :draw
  expect early_choice("{bank} V7 V8 V9 V11 A4", "", :calm) == :drop(cloud("A4"))
  expect early_choice("{bank} V7 V8 V9 V11 A4", "", :gale) == :drop(cloud("V11"))
}

test "a rival judges a cloud by the height at which it will reach you" {
  took: List<Event> = [:grabbed(:you, cloud("A9"))]

  // From Hulda, V7 would come as an 8, next to your 9, and F8 as a 9, which you have already.
  expect choice_between("F8 V7", :hulda, took) == :drop(cloud("F8"))

  // From Grom, V7 would be the 9, and F8 a 10.
  expect choice_between("F8 V7", :grom, took) == :drop(cloud("V7"))
}

test "Grom calls with 3, where Hulda waits for 1" {
  expect choice_between("F3 V7", :grom, []) == :call(cloud("V7"))
  expect choice_between("F3 V7", :hulda, []) == :drop(cloud("V7"))
  expect choice_between("F1 V7", :hulda, []) == :call(cloud("V7"))
}

test "a rival would rather soak another giant than itself" {
  expect choice_between("F12 V11", each(Seat.grom, :hulda), []) == :drop(cloud("V11"))
}

test "in a downpour it's a 10 that would soak it, and a 7 isn't far behind" {
  seat = each(Seat.all)
  expect choice_between("F10 V9", seat, []) == :drop(cloud("F10"))
  expect choice_between("F10 V9", seat, [], :downpour) == :drop(cloud("V9"))
  expect choice_between("F7 V6", seat, [], :downpour) == :drop(cloud("V6"))
}

test "in a downpour, a giant keeps 3 more to dodge a soaking, but not 5" {
  seat = each(Seat.all)
  expect choice_between("F7 V4", seat, [], :downpour) == :drop(cloud("V4"))
  expect choice_between("F10 V5", seat, [], :downpour) == :drop(cloud("F10"))
}

test "Grom will pay 1.5 to soak a rival, and 3 in a downpour" {
  seen = View { ..view.of(staged(nearly, nearly, nearly, draws: "F1")), seat: :grom }
  expect cost_aloft(seen, cloud("V11")).total() == -15
  expect cost_aloft(View { ..seen, weather: :downpour }, cloud("V11")).total() == -30
}

test "a rival doesn't call with the cloud that soaks it, when another does as well" {
  // Without V12, F7 or M1, nothing is loose.
  hand = "V12 F7 B8 H9 V10 B11 M1 F2 F3"
  var today = at_hour_four(scattered, hand, scattered, draws: "F4")
  pass(edit today)
  today.play(:draw)
  today.play(next_move(today))
  for _ in 0..2 { pass(edit today) }
  expect today.caller == :grom and not today.history.has(:rained(:grom, cloud("V14")))
}

test "a rival holds back the kind that you collect when it calls, too" {
  expect choice_between("F1 V1", :hulda, [:grabbed(:you, cloud("F9"))]) == :call(cloud("V1"))
}

// A cloud no higher than this reaches both rivals.
type Puff = Int where 1 <= it <= clouds.highest_puff

test "of two equal strays, a rival keeps the kind that's collected, whether it drops or calls" (
  taken: clouds.Height,
  heavy: Puff,
) {
  seat = each(Seat.grom, :hulda)
  took: List<Event> = [:grabbed(seats.after(seat, each(1, 2)), cloud("F{taken}"))]
  height = each(1, 3, heavy)
  move = choice_between(each("F{height} V{height}", "V{height} F{height}"), seat, took)
  expect move is :drop(let_go) | :call(let_go) and let_go.kind is :veil
}

test "a rival with a cloud to spare in each set never has its call rain on it" (
  heights: [clouds.Height; 9],
  twelve_at: u8,
) {
  // Two banks of five, so any cloud can go. Only a 12 would burst over the caller.
  var hand = List.filled_by(9, at => Cloud {
    kind: if at < 5 { :billow } else { :curl },
    height: heights[at],
  })

  hand.insert(twelve_at % 10, cloud("C12"))
  turn = each(10, 28, 29)
  seen = View {
    weather: :calm,
    seat: each(Seat.grom, :hulda),
    hand,
    sky: [],
    phase: :dropping,
    turn,
    turns_after: 29 - turn,
    caller: none,
    history: [],
  }

  move = choose(seen)
  expect move is :call(let_go) and (let_go.height != 12 or heights.all(height => height == 12))
}

test "the threat of a soaking tips a rival into taking a cloud" {
  // Either cloud would complete a bank, and save as much as the other. Only the 12 is due on Grom.
  seen = View {
    weather: :calm,
    seat: :grom,
    hand: cards("B1 B1 B1 B1 B1 C2 C5 C8 V8"),
    sky: cards("C11 C12"),
    phase: :picking,
    turn: 10,
    turns_after: 19,
    caller: none,
    history: [],
  }

  expect choose(seen) == :grab(cloud("C12"))
}

// A giant in the last hour, with two turns to follow, so a 12 that's left aloft will soak them.
fn late_pick(hand: Str, aloft: Str, seat: Seat) -> Move {
  choose(View {
    weather: :calm,
    seat,
    hand: cards(hand),
    sky: cards(aloft),
    phase: :picking,
    turn: 27,
    turns_after: 2,
    caller: none,
    history: [],
  })
}

test "a giant who passes over a cloud still takes the next best" {
  // Being spared V12's rain looks better than trading V1 for B5, but V12 wouldn't be kept.
  hand = "B1 B1 B1 B1 C14 C14 C14 C14 V1"
  seat = each(Seat.all)
  expect late_pick(hand, "V12", seat) == :draw
  expect late_pick(hand, each("V12 B5", "B5 V12"), seat) == :grab(cloud("B5"))
}

test "a giant doesn't take a cloud only to let its equal go" {
  expect late_pick("B1 B1 B1 B1 C12 C12 C12 C12 C12", "C12", each(Seat.all)) == :draw
}

test "on its last turn, a rival takes a cloud that clears even a light hand" {
  seen = View {
    weather: :calm,
    seat: :hulda,
    hand: cards("B1 B1 B1 B1 C8 C11 C13 C14 V4"),
    sky: cards("C7"),
    phase: :picking,
    turn: 11,
    turns_after: 0,
    caller: :you,
    history: [],
  }

  expect choose(seen) == :grab(cloud("C7"))
}

test "on a last turn, any giant takes M4 to cut their loose weight from 24 to 6" {
  expect late_pick("C4 C5 C10 C11 S1 A2 S3 A6 B12", "M4 V5 H14", each(Seat.all))
    == :grab(cloud("M4"))
}

// Your view with this many turns to follow.
fn with_turns_after(turns_after: Int, weather: Weather) -> View {
  View { ..view.of(staged(nearly, nearly, nearly, draws: "F1", weather: weather)), turns_after }
}

test "on a last turn, the burden is the unmatched weight" (hand: [Cloud; 10]) {
  weather = each(Weather.all)
  for at, burden in burdens_of(hand, with_turns_after(2, weather)) {
    expect burden == point * sets.unmatched_weight(clouds.without(hand, hand[at]), weather)
  }
}

test "three in a row are worth keeping, until the last turn" {
  hand = cards("A10 B11 C12 F5")
  expect burdens_of(hand, with_turns_after(3, :calm)).find_min_by(burden => burden) == 3
  expect burdens_of(hand, with_turns_after(2, :calm)).find_min_by(burden => burden) == 2
}

// The least loose weight that a drop can leave, by the rules of scoring.
fn least_left(held: [Cloud], weather: Weather) -> Int {
  left = held.map(one => sets.unmatched_weight(clouds.without(held, one), weather))
  left.min() else panic("a hand isn't empty")
}

test "on a last turn, a giant judges each cloud by the loose weight that it would leave now" (
  hand: [Cloud; 9],
  aloft: [Cloud; 3],
  seat: Seat,
  weather: Weather,
) {
  // The two turns after a call, and the three of the last hour.
  (turn, turns_after) = each((10, 1), (11, 0), (27, 2), (28, 1), (29, 0))
  seen = View {
    weather,
    seat,
    hand: copy hand[..],
    sky: copy aloft[..],
    phase: :picking,
    turn,
    turns_after,
    caller: if turn < 27 { seats.after(seat, turns_after + 1) } else { none },
    history: [],
  }

  // A cloud has to save more than 7, or more than a third of the loose weight, to beat a draw.
  loose = sets.unmatched_weight(hand, weather)
  var best = Move.draw, most_saved = min(7, loose / 3)
  (three_turns_from_rain, gloom) = if weather is :downpour { (10, 4) } else { (12, 2) }
  for one in aloft {
    is_due_to_soak = one.height == three_turns_from_rain and turns_after == 2
    saved = loose - least_left(seen.hand + [one], weather) + if is_due_to_soak { gloom } else { 0 }
    if saved > most_saved and would_keep(seen, one) {
      best = :grab(one)
      most_saved = saved
    }
  }

  expect choose(seen) == best
}

test "on the day's very last turn, a giant drops what leaves the least loose weight" (
  hand: [Cloud; 10],
  seat: Seat,
) {
  weather = each(Weather.all)
  seen = View {
    weather,
    seat,
    hand: copy hand[..],
    sky: [],
    phase: :dropping,
    turn: 11,
    turns_after: 0,
    caller: seats.downwind(seat),
    history: [],
  }

  :drop(let_go) = choose(seen) else panic("the forecast has been called already")
  expect sets.unmatched_weight(clouds.without(hand, let_go), weather) == least_left(hand, weather)
}

// The first turn of hour 10, so a 12 that's dropped comes back to soak this giant.
fn late_drop(hand: Str, seat: Seat, history: [Event] = []) -> Move {
  choose(View {
    weather: :calm,
    seat,
    hand: cards(hand),
    sky: [],
    phase: :dropping,
    turn: 27,
    turns_after: 2,
    caller: none,
    history,
  })
}

test "a last drop that brings a soaking ties with one that leaves 2 more, and feeding decides" {
  seat = each(Seat.all)
  next = seats.downwind(seat)
  hand = "B1 B1 B1 B1 C14 C14 C14 C14 {each("F12 V10", "V10 F12")}"
  expect late_drop(hand, seat, [:grabbed(next, cloud("V1"))]) == :drop(cloud("F12"))
  expect late_drop(hand, seat, [:grabbed(next, cloud("F1"))]) == :drop(cloud("V10"))
}

test "a giant still soaks a rival on a last turn, if that costs nothing" (seat: Seat) {
  // Two banks of five, so any cloud can go. Only the 13 would burst before the day ends.
  seen = View {
    weather: :calm,
    seat,
    hand: cards("B1 B1 B1 B1 B13 C5 C5 C5 C5 C5"),
    sky: [],
    phase: :dropping,
    turn: 10,
    turns_after: 1,
    caller: seats.after(seat, 2),
    history: [],
  }

  expect choose(seen) == :drop(cloud("B13"))
}

fn shuffled_day(seed: u64, first: Seat, weather: Weather) -> Day {
  var rng = random.new(seed), pouch = clouds.full_pouch()
  rng.shuffle(edit pouch)
  Day.deal(pouch, first, weather)
}

// What the forecast charges the giant who drops this cloud, if the others then only pass.
fn scored_after(take today: Day, let_go: Cloud) -> Int {
  seat = today.sky.over
  today.play(:drop(let_go))
  while today.phase() is not :over { pass(edit today) }
  forecast.score(today, seat).gloom()
}

test "no other drop on a last turn would have been scored less" (
  seed: u64,
  first: Seat,
  weather: Weather,
) {
  set_time_limit(120s)

  // Few days reach hour 10 unless the calls are held back.
  are_calls_made = each(true, false)
  var today = shuffled_day(seed, first, weather)
  while today.phase() is not :over {
    move = next_move(today)
    if move is :drop(let_go) and (today.caller is not none or day.hour_of(today.turn) == 10) {
      scores = today.hand(today.sky.over).map(one => scored_after(today, one))
      expect scored_after(today, let_go) == scores.min()
    }

    today.play(if move is :call(one) and not are_calls_made { :drop(one) } else { move })
  }
}

test "every move that a rival chooses is allowed" (seed: u64, first: Seat) {
  var today = shuffled_day(seed, first, each(Weather.all))
  while today.phase() is not :over { expect today.play(next_move(today)) succeeds }
}
