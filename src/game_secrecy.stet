// Proofs that what's printed for you hides the rivals' hands and the pouch. Nothing here is ever
// run.
part of game

import ./secrecy

// The games may differ in their seeds, their pouches and the rivals' hands. Between two days,
// you've also been told tomorrow's weather.
spec fn look_alike_to_you(a: Game, b: Game) -> Bool {
  secrecy.look_alike(a.today, b.today, :you)
    and slips_look_alike(a.slip, b.slip)
    and a.number == b.number
    and a.days == b.days
    and a.gloom == b.gloom
    and a.is_over() == b.is_over()
    and (a.is_over()
      or a.today.phase() is not :over
      or a.tomorrows_weather() == b.tomorrows_weather())
}

// You made the same move in both, from days that looked alike.
spec fn slips_look_alike(a: Slip?, b: Slip?) -> Bool {
  match (a, b) {
    (none, none) => true
    (some(one), some(other)) =>
      one.move == other.move and secrecy.look_alike(one.earlier, other.earlier, :you)
    else => false
  }
}

pub proof fn the_opening_shows_no_secret(a: Game, b: Game) {
  require look_alike_to_you(a, b) and not a.is_over() and a.today.phase() is not :over

  claim if a.opening() returns one and b.opening() returns other { one == other }
}

// The reply to `look`, `hint`, `undo` or any other line that isn't a move or `next`. For those, see
// the claims of `Game.respond`, `Game.answer_move` and `Game.begin_day`.
pub fn an_answer_shows_no_secret(take a: Game, take b: Game, line: Str) -> ProofOnly<Bool>
    fails nothing {
  claim result

  if a.is_over() or b.is_over() { return proof_only(true) }
  spec were_alike = look_alike_to_you(a, b)
  spec command = commands.parse(line, a.today.phase())
  spec is_your_turn = a.today.phase() is not :over
  prove if were_alike and is_your_turn { view.of(a.today) == view.of(b.today) }
  prove if were_alike { command == commands.parse(line, b.today.phase()) }
  one = a.respond(line)
  other = b.respond(line)
  proof_only(
    not were_alike
      or (is_your_turn and command is some(:play(_)))
      or command is some(:next)
      or one == other
  )
}
