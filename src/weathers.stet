// The weathers. Each day is played under one of them.

pub table Weather | smallest_set: Size | has_fronts: Bool | note: Str {
  calm            | 4                  | true             | "the usual rules"
  gale            | 5                  | true             | "a set needs five clouds or more"
  fog             | 4                  | false            | "no fronts, only banks"
}

pub fn Weather.with_note(self) -> Text { "{@name} ({@note})" }
