// How a day ends in the whole program, the wait for the next one, and who wins.
import server/scenarios
import ./main { whole_first_day, farewell, gale_tomorrow, run_main, transcript }

with scenarios

test "with no call, dusk falls after hour 10" {
  early = "draw, drop C12, draw, drop F12, draw, drop F8, draw, drop V10, draw, drop M9"
  late = "draw, drop B8, take B11, drop H6, draw, drop A6, take H12, drop F6, draw, drop C5"
  printed = transcript(39, "{early}, {late}", "--days 1 --weather gale")
  expect printed.contains("\nHour 10: your last turn, unless a rival calls\n")
  expect printed.ends_with("""
    Hulda draws from the pouch and drops V12.
      /// A14 bursts and soaks you.

    Dusk falls. THE FORECAST
    Over you: overcast, with drizzle later.
      Front    V8 C9 F10 B11 H12
      Loose    B3 A5 H5 S5  (weight 18)
      Gloom    18 loose + 14 rain = 32
    Over Grom: bright spells, some cloud.
      Front    S1 V2 A3 S4 H5
      Loose    B1 F1 C2 M2  (weight 6)
      Gloom    6 loose + 12 rain = 18
    Over Hulda: squally; bring the sheep in.
      Loose    A1 F2 F3 H3 M3 A4 C4 B6 S9  (weight 35)
      Gloom    35 loose + 12 rain = 47

    Total gloom: Grom 18, you 32, Hulda 47.
    Grom wins, and blows a smug smoke ring round the moon.

    """)
}

test "a call on the day's last turn gives you an hour 11, and all three can tie" {
  early = "draw, drop H10, draw, drop A10, draw, drop B8, draw, drop C10, draw, drop S8"
  late = "draw, drop M10, draw, drop H9, draw, drop F11, take S7, drop B4, draw, drop S7"
  printed = transcript(60, "{early}, {late}, draw, drop V3", "--days 1 --weather gale")
  expect printed.contains("""
    Hulda calls the forecast! The others get one last turn.

    Hour 11: your last turn
    """)
  expect printed.contains("\nGrom draws from the pouch and drops F3.\n\nTHE FORECAST\n")
  expect printed.ends_with("""
      Gloom    1 loose + 20 rain - 5 for a right call = 16

    Total gloom: you 16, Grom 16, Hulda 16.
    All three tie. The valley calls it changeable.

    """)
}

test "the game waits after a forecast, and quit leaves from there" {
  expect transcript(13, "{whole_first_day}, look, hint, draw, next day")
    .ends_with("\nTotal gloom: you -3, Grom 0, Hulda 0.\n{gale_tomorrow.repeat(5)}{farewell}")
}

test "the end of the input leaves the game between two days" {
  typed = "draw\ndrop A10\ndraw\ndrop M3\ntake M6\ndrop C2\ntake C5\ndrop F2\ndraw\ndrop F8\n"
  run = run_main("--seed 2 --days 2", input: typed)
  expect run.exit_code == 0 and run.stdout.ends_with("""
    Total gloom: Grom -5, you 12, Hulda 39.
    Tomorrow: fog (no fronts, only banks).
    Type next to begin day 2.
    You knock out your pipe and go home.

    """)
}

test "the largest seed has a tomorrow" {
  early = "draw, drop V11, take V9, drop A12, draw, drop S12, draw, drop H7"
  late = "take H10, drop V9, draw, drop M7, draw, drop M5"
  expect transcript(u64.max_value(), "{early}, {late}").contains("""
    Total gloom: Hulda -5, Grom 23, you 26.
    Tomorrow: downpour (clouds burst past 12, and a soaking costs 4).
    Type next to begin day 2.
    """)
}

test "calm days have no Weather row, and the game waits after all but the last" {
  days = [
    "draw, drop A12, take V7, drop F2, draw, drop B2, draw, drop H5, draw, drop A5, NEXT",
    "take H12, drop C11, draw, drop M11, take S4, drop B6, draw, drop F6, ",
    "take V12, drop C7, draw, drop F9, draw, drop A3, draw, call H3",
  ]
  printed = transcript(7, days.join(", "), "--weather calm")
  expect not printed.contains("  Weather") and printed.count("Tomorrow") == 2
  expect printed.contains("""
    Total gloom: you 2, Hulda 8, Grom 13.
    Tomorrow: calm (the usual rules).
    Type next to begin day 2.

    === Day 2 of 3. Grom leads. ===
    Grom draws from the pouch and drops H10.
    """)
  expect printed.contains("""
    Total gloom: you 2, Hulda 19, Grom 61.
    Tomorrow: calm (the usual rules).
    Type next to begin day 3.

    === Day 3 of 3. Hulda leads. ===
    Hulda draws from the pouch and drops V11.
    """)
  expect printed.ends_with("""
    Total gloom: you 19, Hulda 21, Grom 61.
    You win! The valley will speak well of your weather for years.

    """)
}

test "two giants with the least gloom share the win" {
  typed = "draw, drop A10, draw, drop F10, draw, drop H11, take M6, drop V7, take H6, drop M2"
  expect transcript(112, typed, "--days 1").ends_with("""
    Total gloom: you 1, Grom 1, Hulda 3.
    You and Grom share the win, and a pipe.

    """)
}
