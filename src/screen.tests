import ./day { Day }
import ./forecast
import ./helpers { at_hour_four, cloud, follow_curl, names_of, nearly, pass, scattered, staged }

fn shown(today: Day) -> Text { table_for(view.of(today)).join("\n") }

test "before a pick, the table shows the sky and the best arrangement" {
  var today = staged(nearly, scattered, scattered, draws: "S9")
  for _ in 0..3 { pass(edit today) }
  expect shown(today) == """

    Hour 2 of 10
      Sky      S10  S11  S12 (due to soak you)
      Front    B5 C6 H7 M8
      Loose    A1 F3 F10 V11 F12  (weight 37)
      By kind  A1 | B5 | C6 | F3 F10 F12 | H7 | M8 | V11
    Draw, or take a cloud from the sky?
    """
}

// No cloud stays up for more than 13 turns, so no sky has more than 13.
test "any sky is shown in order, each cloud once, on lines as full as fit" (aloft: [Cloud; 13]) {
  today = staged(nearly, scattered, scattered, draws: "S9")
  seen = View { ..view.of(today), sky: copy aloft[..each(1..=13)] }

  // Early in a day, every third height is due to burst over you.
  var wanted = List<Text>()
  for height in 1..=14 {
    for one in seen.sky.filter(one => one.height == height) {
      wanted.push(if height % 3 == 0 { "{one} (due to soak you)" } else { "{one}" })
    }
  }

  // The sky comes after the hour, and before the hand's three rows and the question.
  table = table_for(seen)
  var listed = List<Text>()
  for at, line in table[2..table.size - 4] {
    expect line.size <= 80
    expect line.starts_with(if at == 0 { "  Sky      " } else { " ".repeat(11) })
    for cell in line[11..].split_text("  ") { listed.push(cell) }
    if wanted.get(listed.size) is some(next) { expect "{line}  {next}".size > 80 }
  }

  expect listed == wanted
}

test "it shows what a rival took from the sky" {
  var today = staged(nearly, scattered, scattered, draws: "S2")
  pass(edit today)
  today.play(:take(cloud("S3")))
  today.play(:drop(cloud("A1")))
  pass(edit today)
  expect shown(today).starts_with("\nHour 2 of 10\n  Grom     took and holds S3\n  Sky ")
}

test "the weather comes straight under the hour, and the hand is arranged for it" {
  var today = staged(nearly, scattered, scattered, draws: "S2", weather: :fog)
  pass(edit today)
  today.play(:take(cloud("S3")))
  today.play(:drop(cloud("A1")))
  pass(edit today)
  expect shown(today) == """

    Hour 2 of 10
      Weather  fog (no fronts, only banks)
      Grom     took and holds S3
      Sky      A3 (due to soak you)  S3 (due to soak you)
      Loose    A1 F3 B5 C6 H7 M8 F10 V11 F12  (weight 63)
      By kind  A1 | B5 | C6 | F3 F10 F12 | H7 | M8 | V11
    Draw, or take a cloud from the sky?
    """
}

test "in a downpour, other clouds are due to soak you" {
  var today = staged(nearly, scattered, scattered, draws: "S9", weather: :downpour)
  for _ in 0..3 { pass(edit today) }
  expect shown(today).contains("\n  Sky      S10 (due to soak you)  S11  S12\n")
}

test "it shows what both rivals hold, and asks about a sky of one cloud" {
  var today = staged(nearly, scattered, scattered, draws: "S2")
  pass(edit today)
  today.play(:take(cloud("S3")))
  today.play(:drop(cloud("A1")))
  today.play(:take(cloud("A2")))
  today.play(:drop(cloud("B4")))
  expect shown(today).contains("  Grom     took and holds S3\n  Hulda    took and holds A2\n")
  expect shown(today).ends_with("\nDraw, or take a cloud from the sky?")
}

test "before a drop, it shows where each cloud would go" {
  var today = staged(nearly, scattered, scattered, draws: "S14")
  today.play(:draw)
  expect shown(today).ends_with("""
      Move      leaves  Grom sees  Hulda sees  rains on
      drop A1       50  A2         A3          Hulda
      drop F3       48  F4         F5          you
      drop B5       72  B6         B7          Grom
      drop C6       71  C7         C8          you
      drop H7       70  H8         H9          Hulda
      drop M8       69  M9         M10         Grom
      drop F10      41  F11        F12         Hulda
      drop V11      40  V12        V13         Grom
      drop F12      39  F13        F14         you
      drop S14      37  -          -           Grom
    Which cloud will you drop?
    """)
}

test "it points out a call, once calls are open" {
  var early = staged(nearly, scattered, scattered, draws: "F1")
  early.play(:draw)
  expect not shown(early).contains("call")

  var today = at_hour_four(nearly, scattered, scattered, draws: "F1")
  today.play(:draw)
  expect shown(today).contains("\n  call V11       1  V12        V13         -\n")
  expect shown(today).count("call") == 1
}

test "it offers a call just where the rules allow one" {
  hand = each(
    "B5 C6 H7 M8 F1 F10 F12 A3 V4",
    "B6 C7 H8 M9 F1 F11 F12 A4 V14",
    "B5 C6 H7 M8 S9 F10 F11 F12 A2",
    "B5 C6 H7 M8 S9 F1 F11 F12 F13",
    "B5 C6 H7 M8 S9 F10 V11 A12 A2",
    "B1 B3 B5 B7 F2 F4 F6 A3 V4",
  )
  var today = staged(hand, scattered, scattered, draws: "F14", weather: each(Weather.all))
  for _ in 0..each(6, 9) { pass(edit today) }
  today.play(:draw)
  table = shown(today)
  for held in today.hand(:you) {
    var trial = copy today, is_allowed = true
    trial.play(:call(held)) catch _ { is_allowed = false }
    expect table.contains("\n  call {held} ") == is_allowed
  }
}

// What the table's one row for this move says: the weight left, what each rival sees, and the rain.
fn cells_for(table: [Text], move: Move) -> List<Text> {
  rows = table.filter(line => line.starts_with("  {commands.line_for(move)} "))
  expect rows.size == 1
  rows[0].words().map(word => "{word}")[2..]
}

test "each cloud that you hold has a row, with the weight that it leaves" (hand: [Cloud; 10]) {
  weather = each(Weather.all)
  var today = staged(names_of(hand[..9]), scattered, scattered, "{hand[9]}", weather: weather)
  today.play(:draw)
  table = table_for(view.of(today))
  for held in hand {
    var trial = copy today
    trial.play(:drop(held))
    expect cells_for(table, :drop(held))[0] == "{forecast.score(trial, :you).loose}"
  }
}

test "with nothing loose, it lists every cloud to drop" {
  var today = staged("B5 C6 H7 M8 S9 F1 F11 F12 F13", scattered, scattered, draws: "F14")
  today.play(:draw)
  expect shown(today).contains("  Loose    none\n")
  expect today.hand(:you).all(held => shown(today).contains("\n  drop {held} "))
}

test "it lists the best drop, even if that cloud is now in a set" {
  // Without M12 there's no bank, but C4 V5 V6 M7 M8 make a front, which leaves 16.
  var today = staged("M5 M7 M8 M12 S1 F2 C4 V5 V6", scattered, scattered, draws: "F8")
  today.play(:draw)
  expect shown(today).contains("  Bank     M5 M7 M8 M12\n")
  expect shown(today).contains("  drop M12      16  M13        M14         you\n")
}

test "it foretells nothing after the day's end" {
  var today = staged(nearly, scattered, scattered, draws: "S14")
  for _ in 0..27 { pass(edit today) }
  expect shown(today).starts_with("\nHour 10: your last turn, unless a rival calls\n")
  today.play(:draw)
  expect shown(today).contains("V12        V13         -\n")
  expect shown(today).contains("F13        F14         you\n")
}

test "it warns that a call in the last hour will soak you" {
  hand = "B5 C6 H7 M8 F3 F10 F12 A1 V12"
  var today = staged(hand, scattered, scattered, draws: "F1", leader: :hulda)
  for _ in 0..28 { pass(edit today) }
  today.play(:draw)
  offer = table_for(view.of(today)).filter(line => line.contains("call V12")).join("\n")

  today.play(:call(cloud("V12")))
  for _ in 0..2 { pass(edit today) }
  expect today.history.has(:rained(:you, cloud("V14")))
  expect offer.contains(" V13        V14         you")
}

test "each move's row says what then happens, on any turn when you could call" {
  // The only curl is the one under test, and it leaves a loose weight of 1.
  turn = each(9..30)
  curl = Cloud { kind: :curl, height: each(1..=14) }
  move = each(Move.drop(curl), :call(curl))
  hand = "B5 B6 B7 B8 F3 F10 F12 A1 {curl}"
  weather = each(Weather.calm, :downpour)
  var today = staged(hand, nearly, nearly, "F1", seats.after(:you, 30 - turn), weather)
  for _ in 0..turn { pass(edit today) }
  today.play(:draw)
  foretold = cells_for(table_for(view.of(today)), move)

  today.play(move)
  fate = follow_curl(today, curl)
  expect foretold == [
    "1",
    fate.offer_after(1).map(offer => "{offer}") else "-",
    fate.offer_after(2).map(offer => "{offer}") else "-",
    fate.soaked.map(seat => "{name(seat)}") else "-",
  ]
}

test "it doesn't promise a last turn that a rival's call can follow with another" {
  var today = staged(scattered, nearly, scattered, draws: "F1")
  for _ in 0..27 { pass(edit today) }
  before = shown(today)
  pass(edit today)
  today.play(:draw)
  today.play(:call(cloud("V11")))
  pass(edit today)
  expect shown(today).starts_with("\nHour 11: your last turn\n")
  expect not before.contains("your last turn\n")
}

test "the hour says whether you'll play again, whoever leads and whenever a rival calls" {
  var today = staged(scattered, nearly, nearly, draws: "F1", leader: each(Seat.all))
  call_from = each(9..=30)  // From 30, nobody calls.
  var hours = List<Text>()
  while today.phase() is not :over {
    if today.sky.over is :you { hours.push(table_for(view.of(today))[1]) }
    if today.sky.over is not :you and today.turn >= call_from and today.caller is none {
      today.play(:draw)
      today.play(:call(cloud("V11")))
    } else {
      pass(edit today)
    }
  }

  expect hours[hours.size - 1].contains("your last turn")
  expect not hours[..hours.size - 1].any(hour => hour.ends_with("your last turn"))

  // Nothing can put the end off after a call, or if yours is the day's last turn.
  is_certain = today.caller is not none or today.sky.over is :grom
  expect hours[hours.size - 1].ends_with("your last turn") == is_certain
}

test "a turn is told on one line" {
  events: List<Event> = [
    :dropped(:you, cloud("A3")),
    :rained(:grom, cloud("F14")),
    :took(:grom, cloud("A4")),
    :dropped(:grom, cloud("V9")),
    :called(:grom),
  ]
  expect story(events) == [
    "You drop A3.",
    "  /// F14 bursts and soaks Grom.",
    "Grom takes A4 from the sky and drops V9.",
    "Grom calls the forecast! The others get one last turn.",
  ]
}

expect story([:drew(:hulda), :dropped(:hulda, cloud("B2"))])
  == ["Hulda draws from the pouch and drops B2."]

expect picked_up([cloud("A1"), cloud("B2")], :draw) == "You draw B2."
expect picked_up([cloud("A1"), cloud("B2")], :take(cloud("B2"))) == "You take B2."

test refusal {
  :day_is_over              => "The day is over."
  :must_pick                => "First draw, or take a cloud from the sky."
  :must_drop                => "You have your cloud for this turn. Now drop one."
  :not_in_sky(cloud("F7"))  => "There's no F7 in the sky. Clouds thicken, so go by the Sky row."
  :not_in_hand(cloud("F7")) => "You aren't holding F7."
  :too_early                => "It's too early. Nobody calls the forecast before hour 4."
  :already_called           => "The forecast has been called already. Just drop a cloud."
  :too_heavy(9)             => "That leaves a loose weight of 9, and a call needs 3 or less."
}

test "a hint and an undo name a move as you would type it" (move: Move) {
  expect hint(move) == "The wind whispers: {commands.line_for(move)}"
  expect taken_back(move) == "Taken back: {commands.line_for(move)}."
}
