// The table that the whole program prints: its Sky row, and each weather's sets and rain.
import server/scenarios
import ./main { transcript }

with scenarios

test "a crowded sky goes on to a second line, under its first cloud" {
  printed = transcript(25, "draw, drop A12, draw, drop B9, draw, drop C6, draw, drop A6")
  expect printed.contains("""
      Hulda    took and holds S9
      Sky      C3 (due to soak you)  B9 (due to soak you)  H9 (due to soak you)
               C9 (due to soak you)  A13
      Loose
    """)
  expect printed.contains("""
      Hulda    took and holds S9
      Sky      B3 (due to soak you)  V5  C6 (due to soak you)  A9 (due to soak you)
               B12 (due to soak you)  H12 (due to soak you)  C12 (due to soak you)
      Loose
    """)
}

test "a cloud that would end in column 81 goes on the next line, with its warning" {
  expect transcript(67, "draw, drop M12, take S12, drop M7").contains("""
    Hour 3 of 10
      Sky      C6 (due to soak you)  B9 (due to soak you)  M10
               V12 (due to soak you)
      Bank
    """)
}

test "a Sky row of exactly 80 columns stays whole" {
  expect transcript(355, "draw, drop F10, take A12, drop H3").contains("""
    Hour 3 of 10
      Sky      H6 (due to soak you)  C6 (due to soak you)  M9 (due to soak you)  F13
      Bank
    """)
}

test "in a gale, a bank of four is loose" {
  printed = transcript(827, "draw", "--weather gale")
  expect printed.contains("""
    Hour 1 of 10
      Weather  gale (a set needs five clouds or more)
      Sky      clear
      Loose    V2 V4 A5 M6 A7 A10 A12 B12 M12  (weight 70)
    """)
  expect printed.contains("""
    You draw V3.
      Front    V2 V3 V4 A5 M6 A7
      Loose    A10 A12 B12 M12  (weight 46)
      By kind  A5 A7 A10 A12 | B12 | M6 M12 | V2 V3 V4
      Move      leaves  Grom sees  Hulda sees  rains on
      drop V2       46  V3         V4          Grom
      drop V3       70  V4         V5          you
    """)
}

test "in fog, a front is loose" {
  printed = transcript(22, "look, draw", "--weather Fog,gale,FOG,calm")
  expect printed.contains("\n=== Day 1 of 3. You lead. ===\n")
  expect printed.count("""
    Hour 1 of 10
      Weather  fog (no fronts, only banks)
      Sky      clear
      Loose    S1 V2 C3 F3 H3 A4 A8 B9 A11  (weight 44)
    """)
    == 2
  expect printed.contains("""
    You draw A5.
      Bank     A4 A5 A8 A11
      Loose    S1 V2 C3 F3 H3 B9  (weight 21)
    """)
}

test "in a downpour, the table of drops stops at 12" {
  printed = transcript(264, "draw", "--weather downpour")
  expect printed.contains("\n  Weather  downpour (clouds burst past 12, and a soaking costs 4)\n")
  expect printed.contains("""
      drop H9       62  H10        H11         Grom
      drop H10      31  H11        H12         you
      drop S11      20  S12        -           Hulda
      drop V12       8  -          -           Grom
    Which cloud will you drop?
    """)
}
