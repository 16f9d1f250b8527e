// Taking a move back, in the whole program.
import server/scenarios
import ./main { gale_tomorrow, transcript }

with scenarios

const no_move = "There's no move that you can take back."

// The transcript without each take that was taken back, its undo and the table that was shown
// again.
fn without_slips(printed: Str) -> Text {
  var kept = List<Str>(), is_showing_again = false
  for line in printed.lines() {
    if line.starts_with("Taken back: ") {
      kept.truncate(kept.find_last_where(one => one.starts_with("You take ")) else panic("no take"))
      is_showing_again = true
    }

    if not is_showing_again { kept.push(line) }
    if line.starts_with("Draw, or take") { is_showing_again = false }
  }

  "{kept.join("\n")}\n"
}

test "before your first move, there's nothing to take back" {
  expect transcript(7, "undo, draw").contains("""
    Nothing to take, so type draw.
    {no_move}
    Nothing to take, so type draw.
    You draw M10.
    """)
}

test "undo takes back a take, and goes no further" {
  expect transcript(7, "draw, drop A12, take V7, undo, undo, take V13").contains("""
    Which cloud will you drop?
    Taken back: take V7.

    Hour 2 of 10
      Hulda    took and holds A14
      Sky      V7  V13
      Loose    B2 F2 V2 V3 A5 M7 B9 V9 M10  (weight 49)
      By kind  A5 | B2 B9 | F2 | M7 M10 | V2 V3 V9
    Draw, or take a cloud from the sky?
    {no_move}
    Draw, or take a cloud from the sky?
    You take V13.
      Bank     V2 V3 V9 V13
    """)
}

test "lines that aren't moves don't get in undo's way" {
  printed = transcript(11, "draw, drop B9, v13, help, rules, look, hint, drop S1, undo V13, UNDO")
  expect printed.contains("""
    You aren't holding S1.
    Which cloud will you drop?
    The giants don't follow. Type help for the commands.
    Which cloud will you drop?
    Taken back: take V13.

    Hour 2 of 10
      Grom     took and holds B10
      Sky      C12 (due to soak you)  V13
    """)
}

test "undo may be used twice in a turn, and leaves no trace" {
  printed = transcript(11, "draw, drop B9, take C12, undo, take V13, undo, draw, drop V7")
  expect printed.contains("\nTaken back: take C12.\n")
  expect printed.contains("\nTaken back: take V13.\n")
  expect without_slips(printed) == transcript(11, "draw, drop B9, draw, drop V7")
}

test "undo names the move as a hint would, and shows the weather again" {
  early = "draw, drop S10, take C11, drop A12"
  printed = transcript(3, "{early}, V9, undo, F9", "--weather fog")
  expect printed.contains("""
    Taken back: take V9.

    Hour 3 of 10
      Weather  fog (no fronts, only banks)
    """)
  expect without_slips(printed) == transcript(3, "{early}, F9", "--weather fog")
}

test "undo puts back one of two equal clouds, works on a last turn and is free" {
  options = "--weather downpour --days 1"
  early = "draw, drop C9, draw, drop M11, take S4, drop H7"
  late = "take H10, undo, draw, drop A1, take F7, undo, take V8, drop F5"
  printed = transcript(21, "{early}, {late}", options)
  expect printed.contains("""
    Taken back: take H10.

    Hour 4 of 10
      Weather  downpour (clouds burst past 12, and a soaking costs 4)
      Sky      F4 (due to soak you)  H10 (due to soak you)  H10 (due to soak you)
    """)
  expect printed.contains("\nTaken back: take F7.\n\nHour 5: your last turn\n")
  expect printed.contains("\nTotal gloom: Grom 11, you 13, Hulda 13.\n")
  expect without_slips(printed)
    == transcript(21, "{early}, draw, drop A1, take V8, drop F5", options)
}

test "a draw can't be taken back, since it has shown you the top of the pouch" {
  printed = transcript(7, each("draw, undo", "draw, drop A12, take V7, undo, draw, undo"))
  expect printed.contains("\nWhich cloud will you drop?\n{no_move}\nWhich cloud will you drop?\n")
}

test "a drop can't be taken back once a rival has dropped a hidden cloud" {
  // In the second game, neither rival draws.
  printed = if each(false, true) {
    transcript(7, "draw, drop A12, undo")
  } else {
    transcript(13, "draw, drop M10, take V12, drop V12, undo")
  }

  question = "Draw, or take a cloud from the sky?"
  expect printed.contains("\n{question}\n{no_move}\n{question}\n")
}

test "a drop that showed no hidden cloud is taken back, with the rain after it" {
  early = "draw, drop F12, take S13"
  printed = transcript(339, "{early}, h12, undo, drop S13", "--days 1")
  expect printed.contains("\n  Grom     took and holds F13\n  Hulda    took and holds V12\n")
  expect printed.contains("""
    You drop H12.
    Grom draws from the pouch and drops F13.
    Hulda draws from the pouch and drops V12.
      /// H14 bursts and soaks you.
    """)
  expect printed.cut_text("\nTaken back: drop H12.\n").1
    == transcript(339, "{early}, drop S13", "--days 1").cut_text("\nYou take S13.\n").1
}

test "a drop is final once a rival has called, but a last take isn't" {
  early = "draw, drop F10, take M3, drop M1, draw, drop B8, draw, drop A6"
  printed = transcript(3302, "{early}, undo, take C6, undo, undo", "--days 1")

  // Both rivals drop clouds that they were seen to take, so only the call makes this final.
  expect printed.contains("""
    You drop A6.
    Grom takes C7 from the sky and drops M2.
    Grom calls the forecast! The others get one last turn.
    Hulda takes M3 from the sky and drops F12.
    """)
  question = "Draw, or take a cloud from the sky?"
  expect printed.contains("\n{question}\n{no_move}\n{question}\nYou take C6.\n")
  expect printed.contains("\nTaken back: take C6.\n\nHour 5: your last turn\n")
  expect printed.count(no_move) == 2 and printed.count("Taken back") == 1
}

test "a scored day is final, even once the next has begun" {
  early = "draw, drop A11, take C13, drop M8, draw, drop M4"
  late = "take M14, drop M2, take M10, drop F2, draw, call V1"
  printed = transcript(4, "{early}, {late}, undo, next, undo", "--days 2")
  expect printed.contains("you -5, Grom 6, Hulda 28.\n{gale_tomorrow.repeat(2)}\n=== Day 2 of 2. ")
  expect printed.contains("""
    Draw, or take a cloud from the sky?
    {no_move}
    Draw, or take a cloud from the sky?
    """)
}
