// The four weathers. Each day is played under one of them.
import ./clouds { Height }

// A cloud bursts when it would pass the ceiling.
pub table Weather | smallest_set: Size | has_fronts: Bool | ceiling: Height | per_soaking: Size
    | note: Str {
  calm     | 4 | true  | 14 | 2 | "the usual rules"
  gale     | 5 | true  | 14 | 2 | "a set needs five clouds or more"
  fog      | 4 | false | 14 | 2 | "no fronts, only banks"
  downpour | 4 | true  | 12 | 4 | "clouds burst past 12, and a soaking costs 4"
}

pub fn Weather.with_note(self) -> Text { "{@name} ({@note})" }
