import ./tracking

// Follows every hint, and returns all that's printed.
fn play_out(edit game: Game) -> List<Text> {
  var lines = game.opening()
  while not game.is_over {
    expect game.today.sky.over == :you
    hint = game.respond("hint")[0]
    lines.append(game.respond(hint.trim_prefix("The wind whispers: ")))
  }

  lines
}

test "the totals are the sums of the days' forecasts, and the lead passes on" (seed: u64) {
  var game = Game.new(seed, 3)
  lines = play_out(edit game)
  expect lines.filter(line => line.starts_with("===")) == [
    "=== Day 1 of 3. You lead. ===",
    "=== Day 2 of 3. Grom leads. ===",
    "=== Day 3 of 3. Hulda leads. ===",
  ]

  var totals = [0, 0, 0]
  reckonings = lines.filter(line => line.starts_with("  Gloom"))
  expect reckonings.size == 9
  for at, line in reckonings {
    totals[at % 3] += line.cut_last(' ').1?.to_int() else panic("a reckoning ends with a number")
  }

  expect lines.last_items(2) == [bulletin.standings(totals), bulletin.verdict(totals)]
}

test "a refused line, or a question, changes nothing" {
  var game = Game.new(1, 3)
  has_drawn = each(false, true)
  if has_drawn { _ = game.respond("draw") }
  before = copy game
  out_of_order = if has_drawn { "draw" } else { "drop A2" }
  line =
    each(out_of_order, "take A2", "drop F14", "call A2", "F14", "puff", "", "help", "hint", "rules")
  expect game.respond(line).last() == screen.question(view.of(game.today))
  expect game == before
}

test "a seed repeats its deals, and each day has its own" {
  expect deal(7, 2, :calm) == deal(7, 2, :calm)
  expect deal(7, 1, :calm).hands != deal(7, 2, :calm).hands
    and deal(7, 1, :calm).hands != deal(8, 1, :calm).hands
}

test "a day has the same deal in every weather" (seed: u64, number: Days, weather: Weather) {
  (usual, other) = (deal(seed, number, :calm), deal(seed, number, weather))
  expect other.hands == usual.hands and other.pouch == usual.pouch
}

test "a day's deal doesn't depend on how the day before was played" (seed: u64) {
  var game = Game.new(seed, 2)
  while game.number == 1 {
    _ = game.respond(commands.line_for(rivals.choose(view.of(game.today))))
  }

  // Grom leads the second day, so you haven't touched your hand yet.
  expect game.today.hand(:you) == deal(seed, 2, :calm).hand(:you)
}

test "a rival does hold each cloud that the table says it does" (seed: u64) {
  var game = Game.new(seed, 2)
  while not game.is_over {
    for seat in Seat.all {
      (known, hand) = (tracking.tells_of(game.today.history, seat).held, game.today.hand(seat))
      expect known.all(cloud => known.count(one => one == cloud) <= hand.count(one => one == cloud))
    }

    _ = game.respond(commands.line_for(rivals.choose(view.of(game.today))))
  }
}

test "when you follow the hints, nobody lets go the cloud that they've just taken" (seed: u64) {
  var game = Game.new(seed, 4), taken = ""
  for line in play_out(edit game) {
    match line.trim_suffix(".").words().list() {
      ["You", "draw", _] => taken = ""
      ["You", "take", name] => taken = name
      ["You", "drop", name] => expect name != taken
      [_, "takes", name, "from", "the", "sky", "and", "drops", dropped] => expect dropped != name
      else => {}
    }
  }
}

test "no line of a game is wider than 80 columns, however you play" (seed: u64) {
  var game = Game.new(seed, 3), rng = random.new(seed), printed = game.opening()
  while not game.is_over {
    // Many of these are refused. Few of them take a cloud, so the sky gets crowded.
    seen = view.of(game.today)
    one = rng.choice(seen.hand + seen.sky) else panic("a hand isn't empty")
    lines: List<Text> = [
      "draw",
      "{one}",
      "take {one}",
      "drop {one}",
      "call {one}",
      "hint",
      "help",
      "rules",
      "puff",
    ]
    printed.append(game.respond(lines[rng.below(lines.size)]))
  }

  for line in printed.join("\n").lines() { expect line.size <= 80 and not line.ends_with(" ") }
}
