import ./tracking

// Follows every hint, and returns all that's printed.
fn play_out(edit game: Game) -> List<Text> {
  var lines = game.opening()
  while not game.is_over() {
    if game.today.phase() is :over { lines.append(game.respond("next")) }
    expect game.today.sky.over == :you
    hint = game.respond("hint")[0]
    lines.append(game.respond(hint.trim_prefix("The wind whispers: ")))
  }

  lines
}

// The hint's move, or `next` between two days.
fn best_line(game: Game) -> Text {
  if game.today.phase() is :over { return "next" }
  commands.line_for(rivals.choose(view.of(game.today)))
}

// A game that waits after its first forecast.
fn after_day_one() -> Game {
  var game = Game.new(13, 3)
  while game.today.phase() is not :over { _ = game.respond(best_line(game)) }
  game
}

test "between two days, any other line only gets the two lines again" {
  var game = after_day_one()
  before = copy game
  two_lines: List<Text> = [
    "Tomorrow: gale (a set needs five clouds or more).",
    "Type next to begin day 2.",
  ]
  expect game.respond("rules") == [guide.rules()] + two_lines
  expect game.respond(each("help", "?")) == [commands.help] + two_lines
  line =
    each("look", "hint", "undo", "draw", "take A2", "drop A3", "call A3", "A3", "next day", "puff")
  expect game.respond(line) == two_lines
  expect game == before
}

test "the rules, their prompt and the line that you type on fit a screen of 24 lines" {
  var game = if each(false, true) { after_day_one() } else { Game.new(1, 3) }
  expect game.respond("rules").join("\n").lines().size + 1 <= 24
}

test "next or an empty line begins the day, from the blank line before its heading" {
  var game = after_day_one()
  lines = game.respond(each("next", " NEXT", "", "  "))
  expect lines[..2] == ["", "=== Day 2 of 3. Grom leads. ==="]
  expect lines.has("  Weather  gale (a set needs five clouds or more)")
}

test "each day is played and scored under the weather that was announced" (seed: u64) {
  set_time_limit(120s)
  choice = each(none, Choice.read("calm,downpour,calm"), Choice.read("calm,fog,gale"))
  var game = Game.new(seed, 4, choice), announced = "calm (the usual rules)", waits = 0
  lines = play_out(edit game)
  for at, line in lines {
    if line.strip_prefix("Tomorrow: ") is some(rest) {
      announced = rest.trim_suffix(".")
      waits += 1
      expect lines[at - 1].starts_with("Total gloom")
      expect lines[at + 1] == "Type next to begin day {waits + 1}."
    }

    weather = announced.cut(' ').0
    match line.words().list() {
      ["Hour", ..] if weather == "calm" => expect not lines[at + 1].contains("Weather")
      ["Hour", ..] => expect lines[at + 1] == "  Weather  {announced}"
      ["Front" | "Bank", ..] => {
        expect line.words().count() - 1 >= if weather == "gale" { 5 } else { 4 }
        expect weather != "fog" or line.starts_with("  Bank")
      }
      ["///", name, ..] => expect name[1..] == if weather == "downpour" { "12" } else { "14" }
      ["Gloom", _, "loose", "+", rain, "rain", ..] if weather == "downpour" =>
        expect rain.to_int() is some(gloom) and gloom % 4 == 0
      else => {}
    }
  }

  expect waits == 3
}

test "the totals are the sums of the days' forecasts, and the lead passes on" (seed: u64) {
  var game = Game.new(seed, 3)
  lines = play_out(edit game)
  expect lines.filter(line => line.starts_with("===")) == [
    "=== Day 1 of 3. You lead. ===",
    "=== Day 2 of 3. Grom leads. ===",
    "=== Day 3 of 3. Hulda leads. ===",
  ]

  var totals = [0, 0, 0]
  reckonings = lines.filter(line => line.starts_with("  Gloom"))
  expect reckonings.size == 9
  for at, line in reckonings {
    totals[at % 3] += line.cut_last(' ').1?.to_int() else panic("a reckoning ends with a number")
  }

  expect lines.last_items(2) == [bulletin.standings(totals), bulletin.verdict(totals)]
}

test "a refused line, or a question, changes nothing" {
  var game = Game.new(1, 3)
  has_drawn = each(false, true)
  if has_drawn { _ = game.respond("draw") }
  before = copy game
  out_of_order = if has_drawn { "draw" } else { "drop A2" }
  line = each(
    out_of_order,
    "take A2",
    "drop F14",
    "call A2",
    "F14",
    "puff",
    "",
    "help",
    "hint",
    "rules",
    "next",
    "undo",
  )
  expect game.respond(line).last() == screen.question(view.of(game.today))
  expect game == before
}

test "a seed repeats its deals, and each day has its own" {
  expect deal(7, 2, :calm) == deal(7, 2, :calm)
  expect deal(7, 1, :calm).hands != deal(7, 2, :calm).hands
    and deal(7, 1, :calm).hands != deal(8, 1, :calm).hands
}

test "a day has the same deal in every weather" (seed: u64, number: Days, weather: Weather) {
  (usual, other) = (deal(seed, number, :calm), deal(seed, number, weather))
  expect other.hands == usual.hands and other.pouch == usual.pouch
}

test "a day's deal doesn't depend on how the day before was played" (seed: u64) {
  var game = Game.new(seed, 2)
  while game.number == 1 { _ = game.respond(best_line(game)) }

  // Grom leads the second day, so you haven't touched your hand yet.
  expect game.today.hand(:you) == deal(seed, 2, :calm).hand(:you)
}

test "a rival does hold each cloud that the table says it does" (seed: u64) {
  var game = Game.new(seed, 2)
  while not game.is_over() {
    for seat in Seat.all {
      (known, hand) = (tracking.tells_of(game.today.history, seat).held, game.today.hand(seat))
      expect known.all(cloud => known.count(one => one == cloud) <= hand.count(one => one == cloud))
    }

    _ = game.respond(best_line(game))
  }
}

test "when you follow the hints, nobody lets go the cloud that they've just taken" (seed: u64) {
  var game = Game.new(seed, 4), taken = ""
  for line in play_out(edit game) {
    match line.trim_suffix(".").words().list() {
      ["You", "draw", _] => taken = ""
      ["You", "take", name] => taken = name
      ["You", "drop", name] => expect name != taken
      [_, "takes", name, "from", "the", "sky", "and", "drops", dropped] => expect dropped != name
      else => {}
    }
  }
}

test "no line of a game is wider than 80 columns, however you play" (seed: u64) {
  var game = Game.new(seed, 3), rng = random.new(seed), printed = game.opening()
  while not game.is_over() {
    // Many of these are refused. Few of them take a cloud, so the sky gets crowded.
    seen = view.of(game.today)
    one = rng.choice(seen.hand + seen.sky) else panic("a hand isn't empty")
    lines: List<Text> = [
      "draw",
      "{one}",
      "take {one}",
      "drop {one}",
      "call {one}",
      "hint",
      "help",
      "rules",
      "next",
      "undo",
      "puff",
    ]
    printed.append(game.respond(lines[rng.below(lines.size)]))
  }

  for line in printed.join("\n").lines() { expect line.size <= 80 and not line.ends_with(" ") }
}

// Each cloud that these lines say a rival took and holds, as in "Grom A3".
fn said_to_be_held(lines: [Text]) -> List<Text> {
  var held = List<Text>()
  for line in lines {
    words = line.words().list()
    if words is [rival, "took", "and", "holds", ..] {
      for name in words[4..] { held.push("{rival} {name}") }
    }
  }

  held
}

// Goes by the printed words alone, as a player would.
fn makes_move_final(reply: [Text], held: [Text]) -> Bool {
  reply.any(line => match line.trim_suffix(".").words().list() {
    ["You", "draw", _] | ["Total", "gloom:", ..] | [_, "call" | "calls", "the", ..] => true
    [rival, "draws", "from", "the", "pouch", "and", "drops", name] => not held.has("{rival} {name}")
    [rival, "takes", _, "from", "the", "sky", "and", "drops", name] =>
      not held.has("{rival} {name}")
    else => false
  })
}

// Follows the hints, and tries undo after every move. Returns how many drops it took back.
fn undo_throughout(seed: u64, days: Days) -> Int {
  var game = Game.new(seed, days), held = List<Text>(), drops = 0
  while not game.is_over() {
    (line, look, before) = (best_line(game), game.respond("look"), copy game)
    if game.today.phase() is :picking { held = said_to_be_held(look) }
    reply = game.respond(line)
    if game.is_over() { break }
    after = copy game
    if line != "next" and not makes_move_final(reply, held) {
      expect game.respond("undo") == ["Taken back: {line}."] + look
      expect game == Game { ..before, slip: none }
      expect game.respond("undo")
        == ["There's no move that you can take back."] + look.last_items(1)
      expect game.respond(line) == reply
      if line.starts_with("drop") { drops += 1 }
    } else {
      expect not game.respond("undo")[0].starts_with("Taken back")
    }

    expect game == after
  }

  drops
}

test "undo takes back just the moves with no secret or call since, and leaves no trace" (
  seed: u64,
) {
  set_time_limit(120s)
  _ = undo_throughout(seed, 2)
}

test "undo takes back a drop after which both rivals drop what they were seen to take" {
  expect undo_throughout(each(125, 339, 397, 426), 1) > 0
}

test "a drop is final if a rival calls, even with a cloud that it was seen to take" {
  // Grom calls in the first two, and Hulda in the others.
  expect undo_throughout(each(12, 96, 1328, 2481), 1) == 0
}
