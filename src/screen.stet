// Words for what happens at the table: the lines that are printed, and phrases to build them from.
// Nothing here ends with a newline.
import ./clouds { Cloud, Kind }
import ./commands
import ./day { Event, Move, Refusal }
import ./seats { Seat }
import ./sets { Arrangement }
import ./tracking
import ./view { View }
import ./weathers { Weather }

// The width of an ordinary terminal. All that's printed is ASCII, so a byte takes one column.
const columns = 80

// The name as it stands in the middle of a sentence.
pub fn name(seat: Seat) -> Str {
  if seat is :you { "you" } else { seat.title }
}

// "You draw" or "Grom draws".
pub fn does(seat: Seat, verb: Str) -> Text {
  if seat is :you { "You {verb}" } else { "{seat.title} {verb}s" }
}

// Tells each giant's turn on one line, and any rain on the next.
pub fn story(events: [Event]) -> List<Text> {
  var lines = List<Text>(), opening: Text? = none
  for event in events {
    match event {
      :drew(seat) => opening = "{does(seat, "draw")} from the pouch"
      :took(seat, cloud) => opening = "{does(seat, "take")} {cloud} from the sky"
      :dropped(seat, cloud) => lines.push(
        if opening.take() is some(picked) {
          "{picked} and drops {cloud}."
        } else {
          "{does(seat, "drop")} {cloud}."
        }
      )
      :called(seat) =>
        lines.push("{does(seat, "call")} the forecast! The others get one last turn.")
      :rained(seat, cloud) => lines.push("  /// {cloud} bursts and soaks {name(seat)}.")
    }
  }

  lines
}

// A cloud that has just been picked up is the last in the hand.
pub fn picked_up(hand: [Cloud], move: Move) -> Text {
  "You {if move is :draw { "draw" } else { "take" }} {hand[hand.size - 1]}."
}

pub fn by_height(cards: [Cloud]) -> Text {
  cards.sorted_by(cloud => (cloud.height, Int(cloud.kind))).map(cloud => "{cloud}").join(" ")
}

fn by_kind(cards: [Cloud]) -> Text {
  groups = Kind.all.map(kind => by_height(cards.filter(cloud => cloud.kind == kind)))
  groups.filter(group => not group.is_empty()).join(" | ")
}

pub fn row(label: Str, text: Str) -> Text { "  {label.pad_end(9)}{text}" }

// A row for each set, and one for the loose cards.
pub fn layout(hand: [Cloud], arrangement: Arrangement, weather: Weather) -> List<Text> {
  var lines = arrangement.sets.map(set => {
    cards = sets.picked(hand, set)
    row(if sets.is_bank(cards, weather) { "Bank" } else { "Front" }, by_height(cards))
  })

  loose = sets.picked(hand, arrangement.loose)
  weight = sets.weight(hand, arrangement.loose)
  lines.push(
    row("Loose", if loose.is_empty() { "none" } else { "{by_height(loose)}  (weight {weight})" })
  )
  lines
}

// Puts as many whole cells on each line as fit, with two spaces between them.
fn wrap(cells: [Text], width: Int) -> List<Text> {
  // No cell is lost, repeated or moved.
  claim result.join("  ") == cells.join("  ")
  claim if every cell in cells { cell.size <= width } {
    every line in result { line.size <= width }
  }

  var lines = List<Text>()
  for at, cell in cells {
    invariant lines.join("  ") == cells[..at].join("  ") and (lines.size == 0) == (at == 0)

    if edit lines.last() is some(line) and line.size + 2 + cell.size <= width {
      line.add("  {cell}")
    } else {
      lines.push(cell)
    }
  }

  lines
}

fn sky_rows(seen: View) -> List<Text> {
  claim every line in result { line.size <= 80 }

  if seen.sky.is_empty() { return [row("Sky", "clear")] }
  drifting = seen.sky.sorted_by(cloud => cloud.height).map(cloud => {
    if seen.rain_target(cloud) == seen.seat { "{cloud} (due to soak you)" } else { "{cloud}" }
  })

  lines = wrap(drifting, columns - row("Sky", "").size)
  List.filled_by(lines.size, at => row(if at == 0 { "Sky" } else { "" }, lines[at]))
}

fn weather_rows(seen: View) -> List<Text> {
  if seen.weather is :calm { [] } else { [row("Weather", seen.weather.with_note())] }
}

// The player is reminded of what the rivals remember of each other.
fn holding_rows(seen: View) -> List<Text> {
  [Seat.grom, :hulda].filter_map(seat => {
    held = tracking.tells_of(seen.history, seat).held
    if held.is_empty() { none } else { row(seat.title, "took and holds {by_height(held)}") }
  })
}

fn arrival_cell(seen: View, cloud: Cloud, steps: Size) -> Text {
  if seen.on_arrival(cloud, steps) is some(later) { "{later}" } else { "-" }
}

fn move_row(seen: View, move: Move, cloud: Cloud, left: Int) -> Text {
  cells = [
    commands.line_for(move).pad_end(8),
    "{left}".pad_start(6),
    arrival_cell(seen, cloud, 1).pad_end(9),
    arrival_cell(seen, cloud, 2).pad_end(10),
    if seen.rain_target(cloud) is some(seat) { "{name(seat)}" } else { "-" },
  ]
  "  {cells.join("  ")}"
}

// What follows from each drop, and then from each call. The best cloud to let go may be one that's
// now in a set.
fn move_table(seen: View) -> List<Text> {
  var drops = List<Text>(), calls = List<Text>()
  for cloud in Set.of(seen.hand.sorted_by(cloud => (cloud.height, Int(cloud.kind)))) {
    left = sets.loose_weight(clouds.without(seen.hand, cloud), seen.weather)
    drops.push(move_row(seen, :drop(cloud), cloud, left))
    if seen.are_calls_open() and left <= day.most_to_call {
      calls.push(move_row(seen.if_calling(), :call(cloud), cloud, left))
    }
  }

  ["  Move      leaves  Grom sees  Hulda sees  rains on"] + drops + calls
}

// A rival who has yet to play in the last hour can still call, which gives you another turn.
fn heading(seen: View) -> Text {
  hour = "Hour {day.hour_of(seen.turn)}"
  if not seen.is_last_turn() { return "{hour} of {day.hours}" }
  is_certain = seen.caller is not none or seen.turns_after == 0
  "{hour}: your last turn{if is_certain { "" } else { ", unless a rival calls" }}"
}

// All that the player needs for their next move, and then the question.
pub fn table_for(seen: View) -> List<Text> {
  arrangement = sets.arrange(seen.hand, seen.weather)
  hand = layout(seen.hand, arrangement, seen.weather) + [row("By kind", by_kind(seen.hand))]
  if seen.phase is :dropping { return hand + move_table(seen) + [question(seen)] }

  ["", heading(seen)]
    + weather_rows(seen)
    + holding_rows(seen)
    + sky_rows(seen)
    + hand
    + [question(seen)]
}

pub fn question(seen: View) -> Text {
  if seen.phase is :dropping { return "Which cloud will you drop?" }
  if seen.sky.is_empty() {
    "Nothing to take, so type draw."
  } else {
    "Draw, or take a cloud from the sky?"
  }
}

pub fn refusal(reason: Refusal) -> Text {
  match reason {
    :day_is_over => "The day is over."
    :must_pick => "First draw, or take a cloud from the sky."
    :must_drop => "You have your cloud for this turn. Now drop one."
    :not_in_sky(cloud) => "There's no {cloud} in the sky. Clouds thicken, so go by the Sky row."
    :not_in_hand(cloud) => "You aren't holding {cloud}."
    :too_early => "It's too early. Nobody calls the forecast before hour {day.first_hour_to_call}."
    :already_called => "The forecast has been called already. Just drop a cloud."
    :too_heavy(weight) =>
      "That leaves a loose weight of {weight}, and a call needs {day.most_to_call} or less."
  }
}

pub fn hint(move: Move) -> Text { "The wind whispers: {commands.line_for(move)}" }

pub fn taken_back(move: Move) -> Text { "Taken back: {commands.line_for(move)}." }

pub const nothing_to_take_back = "There's no move that you can take back."
pub const not_understood = "The giants don't follow. Type help for the commands."
pub const farewell = "You knock out your pipe and go home."
