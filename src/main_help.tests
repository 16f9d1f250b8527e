// What the whole program says to `rules`, to `help` and to a line that it refuses.
import server/scenarios
import ./commands
import ./guide
import ./main { whole_first_day, farewell, gale_tomorrow, run_main, transcript }

with scenarios

test "the rules and the help fit 80 columns" {
  printed = run_main("--seed 1", input: "rules\nhelp\n").stdout
  expect printed.contains("\nCALLING ") and printed.contains("\n  call F7 ")
  expect printed.lines().all(line => line.size <= 80)
}

test "rules and help are followed by the question that was waiting" {
  printed = transcript(1, "rules, help, draw, ?")
  (pick, drop) = ("Nothing to take, so type draw.", "Which cloud will you drop?")
  expect printed.contains("\n{pick}\n{guide.rules()}\n{pick}\n{commands.help}\n{pick}\nYou draw ")
  expect printed.ends_with("\n{drop}\n{commands.help}\n{drop}\n{farewell}")
}

test "between two days, rules and help are followed by tomorrow's weather" {
  expect transcript(13, "{whole_first_day}, rules, help, ", "--days 2").contains("""
    {gale_tomorrow}{guide.rules()}
    {gale_tomorrow}{commands.help}
    {gale_tomorrow}
    === Day 2 of 2. Grom leads. ===
    Grom draws from the pouch and drops S11.
    Hulda draws from the pouch and drops A11.

    Hour 1 of 10
    """)
}

test "help lists next and undo" {
  printed = transcript(1, "help")
  expect printed.contains("\n  next  ") and printed.contains("\n  undo  ")
}

test "help says that a call makes a move final, and that a take never is" {
  expect transcript(1, "help").contains("""
      undo      take back your last move, unless you've seen a new cloud or a rival
                has called since (a take can always be taken back)
      look
    """)
}

test "during a day, the giants don't follow next" {
  expect transcript(827, "next", "--weather gale").contains("""
    The giants don't follow. Type help for the commands.
    Nothing to take, so type draw.
    """)
}

test "a move that's out of turn or too early is refused, with the reason" {
  printed = transcript(7, "drop A12, take F7, draw, draw, call A12, A12")
  expect printed.contains("""
    Nothing to take, so type draw.
    First draw, or take a cloud from the sky.
    Nothing to take, so type draw.
    There's no F7 in the sky. Clouds thicken, so go by the Sky row.
    Nothing to take, so type draw.
    You draw M10.
    """)
  expect printed.contains("""
    Which cloud will you drop?
    You have your cloud for this turn. Now drop one.
    Which cloud will you drop?
    It's too early. Nobody calls the forecast before hour 4.
    Which cloud will you drop?
    You drop A12.
    """)
}

test "a call is refused if it leaves too much, or if a rival has called" {
  early = "draw, drop F12, draw, drop F8, draw, drop C4"
  late = "draw, call V8, drop V8, take B14, call C9, drop C9"
  printed = transcript(1837, "{early}, {late}", "--days 1")
  expect printed.contains("""
    That leaves a loose weight of 25, and a call needs 3 or less.
    Which cloud will you drop?
    You drop V8.
    """)
  expect printed.contains("""
    The forecast has been called already. Just drop a cloud.
    Which cloud will you drop?
    You drop C9.
    """)
  expect printed.contains("\nTotal gloom: Hulda -5, you 22, Grom 37.\n")
}
