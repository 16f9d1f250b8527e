// The moves that the rivals make in the whole program, and those that the hints advise.
import server/scenarios
import ./main { transcript }

with scenarios

// The hint that's given after these lines.
fn hint_after(seed: u64, typed: Str, options: Str = "") -> Text {
  printed = transcript(seed, "{typed}, hint", options)
  hint = printed.cut_text("\nThe wind whispers: ").1 else panic("no hint was given")
  hint.cut('\n').0
}

test "a rival passes over a cloud that it would only drop again" {
  expect transcript(568, "draw, drop H10").contains("""
    You drop H10.
    Grom draws from the pouch and drops B11.
    Hulda draws from the pouch and drops F2.

    Hour 2 of 10
      Sky      F3 (due to soak you)  H13  B13
    """)
}

test "on her last turn, Hulda drops her stray and keeps her front" {
  early = "draw, drop S11, take A9, drop F11, take V9, drop B7, draw, drop H6"
  printed = transcript(721, "{early}, take B13, drop F7", "--days 1")
  expect printed.contains("\nHulda takes S5 from the sky and drops V9.\n")
  expect printed.contains("\nTotal gloom: Grom -3, you 0, Hulda 0.\n")
}

test "on his last turn, Grom pays nothing to see you wet" {
  typed = "draw, drop A12, take S14, drop F12, take V8, drop H7, take S8, call A7"
  printed = transcript(616, typed, "--days 1")
  expect printed.contains("""
    You call the forecast! The others get one last turn.
    Grom draws from the pouch and drops H3.
    Hulda takes C10 from the sky and drops B12.

    THE FORECAST
    """)
  expect printed.contains("\nTotal gloom: you -3, Grom 0, Hulda 11.\n")
}

test "a hint passes over a cloud that it would only drop again" {
  printed = transcript(13, "draw, drop M10, hint")
  expect printed.contains("\n  Sky      V12 (due to soak you)\n")
  expect printed.contains("\nThe wind whispers: draw\n")
}

test "a hint passes over a cloud that it would only call with" {
  printed = transcript(57, "draw, drop C1, draw, drop B12, take F4, drop F10, hint")
  expect printed.contains("\n  Sky      V10  A12 (due to soak you)  F13\n")
  expect printed.contains("\nThe wind whispers: draw\n")
}

test "you may take a cloud against advice, and then be told to drop it" {
  expect transcript(13, "draw, drop M10, take V12, hint, drop V12").contains("""
    The wind whispers: drop V12
    Which cloud will you drop?
    You drop V12.
    Grom takes V13 from the sky and drops C1.
    Hulda takes C2 from the sky and drops C6.
    """)
}

test "on your last turn, a hint takes the cloud that leaves the least now" {
  typed = "draw, drop A8, draw, drop C8, draw, drop B10, draw, drop S12, hint"
  expect transcript(167, typed).contains("""
    Hour 5: your last turn
      Grom     took and holds A9 C9
      Hulda    took and holds B12
      Sky      M4  V5  H14
      Bank     C4 C5 C10 C11
      Loose    S1 A2 S3 A6 B12  (weight 24)
      By kind  A2 A6 | B12 | C4 C5 C10 C11 | S1 S3
    Draw, or take a cloud from the sky?
    The wind whispers: take M4
    """)
}

test "after a call, a hint drops what leaves the least, whoever that feeds" {
  one = "draw, drop F12, draw, drop F8, draw, drop C4, draw, drop V8, take B14"
  expect hint_after(1837, one, "--days 1") == "drop C9"
  other = "draw, drop M12, draw, drop C9, draw, drop H3, draw, drop C10, draw"
  expect hint_after(173, other) == "drop H10"
}

test "in hour 10, a hint counts the soaking that its own drop would bring" {
  early = "draw, drop B6, draw, drop H3, draw, drop A11, draw, drop B9, take F11, drop A7"
  late = "draw, drop V3, draw, drop A2, draw, drop C10, draw, drop C3, draw"

  // C7 leaves 21. S10 leaves 18, but would come back to soak you for 4.
  expect hint_after(1301, "{early}, {late}", "--days 1 --weather downpour") == "drop C7"
}

test "of two last drops that leave equally little, a hint picks what feeds less" {
  // F4 leaves nothing loose too, but Grom took a fleece.
  typed = "draw, drop C11, draw, drop H8, draw, drop A8, draw, drop C8, take V7"
  expect hint_after(70, typed, "--days 1") == "drop V4"
}
