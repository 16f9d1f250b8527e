// The four weathers. Each day is played under one of them.
import ./clouds { Height }

// A set takes at least four, since sets of three come so easily that a day would last two rounds.
// A cloud bursts when it would pass the ceiling.
pub table Weather | smallest_set: Size | has_fronts: Bool | ceiling: Height | per_soaking: Size
    | note: Str {
  calm     | 4 | true  | 14 | 2 | "the usual rules"
  gale     | 5 | true  | 14 | 2 | "a set needs five clouds or more"
  fog      | 4 | false | 14 | 2 | "no fronts, only banks"
  downpour | 4 | true  | 12 | 4 | "clouds burst past 12, and a soaking costs 4"
}

pub fn Weather.with_note(self) -> Text { "{@name} ({@note})" }

// The weathers that the player chose, for the days in turn.
pub type Choice { pub readonly in_turn: List<Weather> }
  claim @in_turn.size > 0

pub Choice is Shown {
  fn text(self) -> Text { @in_turn.map(weather => weather.name).join(",") }
}

pub Choice is FromText {
  misfit = "must be a list of calm, gale, fog or downpour"

  fn read(text: Str) -> Choice? {
    var in_turn = List<Weather>()
    for name in text.split(',') { in_turn.push(try Weather.from_name(name.lower_ascii())) }
    if in_turn.is_empty() { none } else { Choice { in_turn } }
  }
}

// The weather of the day with this number.
pub fn on_day(number: Int, seed: u64, choice: Choice?) -> Weather {
  require number >= 1

  claim if choice is some(chosen) {
    result == chosen.in_turn[(number - 1) % chosen.in_turn.size]
  } else {
    remainder = (seed + number) % 3
    (result is :calm) == (number == 1)
      and (number == 1
        or ((result is :gale) == (remainder == 0) and (result is :fog) == (remainder == 1)))
  }

  if choice is some(chosen) { return chosen.in_turn[(number - 1) % chosen.in_turn.size] }
  if number == 1 { return :calm }

  // The sum itself may be too large for 64 bits.
  match (Int(seed % 3) + number % 3) % 3 {
    0 => :gale
    1 => :fog
    else => :downpour
  }
}
