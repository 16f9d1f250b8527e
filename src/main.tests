import server/scenarios { CommandResult, run_command }
import ./commands
import ./guide

with scenarios

const farewell = "You knock out your pipe and go home.\n"
const no_move = "There's no move that you can take back."

// Runs the whole program on a simulated machine.
fn run_main(arguments: Str, input: Str = "") -> CommandResult {
  var run: CommandResult? = none
  scenarios.run(main, autostart: false, () => { run = run_command(arguments, input) })
  run else panic("the scene runs the command")
}

// What a game prints for these lines, which are separated by commas, until the player leaves.
fn transcript(seed: u64, typed: Str, options: Str = "") -> Text {
  run = run_main("--seed {seed} {options}", input: "{typed.replace(", ", "\n")}\nquit\n")
  expect run.exit_code == 0 and run.stderr == ""
  run.stdout
}

// The hint that's given after these lines.
fn hint_after(seed: u64, typed: Str, options: Str = "") -> Text {
  printed = transcript(seed, "{typed}, hint", options)
  hint = printed.cut_text("\nThe wind whispers: ").1 else panic("no hint was given")
  hint.cut('\n').0
}

// The transcript without each take that was taken back, its undo and the table that was shown
// again.
fn without_slips(printed: Str) -> Text {
  var kept = List<Str>(), is_showing_again = false
  for line in printed.lines() {
    if line.starts_with("Taken back: ") {
      kept.truncate(kept.find_last_where(one => one.starts_with("You take ")) else panic("no take"))
      is_showing_again = true
    }

    if not is_showing_again { kept.push(line) }
    if line.starts_with("Draw, or take") { is_showing_again = false }
  }

  "{kept.join("\n")}\n"
}

test "a turn is played from typed lines, and the end of the input quits" {
  run = run_main("--seed 1", input: "draw\r\nv9\n")
  expect run.exit_code == 0 and run.stderr == ""
  expect run.stdout.starts_with("THE PIPE SMOKERS' WEATHER (seed 1)\n")
  expect run.stdout.contains("\nYou draw C3.\n") and run.stdout.contains("\nYou drop V9.\nGrom ")
  expect run.stdout.contains("\nHour 2 of 10\n") and run.stdout.ends_with("go home.\n")
}

test "a game has three days, and the seed that it prints plays it again" {
  run = run_main("", input: "draw\n")
  seed = run.stdout.lines()[0].trim_prefix("THE PIPE SMOKERS' WEATHER (seed ").trim_suffix(")")
  expect run.stdout.contains("\n=== Day 1 of 3. You lead. ===\n")
  expect run_main("--seed {seed}", input: "draw\n") == run
}

test "nothing is read after quit" {
  expect run_main("--seed 1", input: "quit\ndraw\n") == run_main("--seed 1")
}

test "the rules and the help fit 80 columns" {
  printed = run_main("--seed 1", input: "rules\nhelp\n").stdout
  expect printed.contains("\nCALLING ") and printed.contains("\n  call F7 ")
  expect printed.lines().all(line => line.size <= 80)
}

test "a game may have any number of days" {
  days = each(1, 101, Int.max_value())
  expect run_main("--days {days}").stdout.contains("\n=== Day 1 of {days}. You lead. ===\n")
}

test "a wrong option is refused" {
  run = run_main(each("--days 0", "--days x", "--seed -1", "extra"))
  expect run.exit_code == 2 and run.stdout == ""
}

test "a hint passes over a cloud that it would only drop again" {
  printed = transcript(13, "draw, drop M10, hint")
  expect printed.contains("\n  Sky      V12 (due to soak you)\n")
  expect printed.contains("\nThe wind whispers: draw\n")
}

test "a hint passes over a cloud that it would only call with" {
  printed = transcript(57, "draw, drop C1, draw, drop B12, take F4, drop F10, hint")
  expect printed.contains("\n  Sky      V10  A12 (due to soak you)  F13\n")
  expect printed.contains("\nThe wind whispers: draw\n")
}

test "a rival passes over a cloud that it would only drop again" {
  expect transcript(568, "draw, drop H10").contains("""
    You drop H10.
    Grom draws from the pouch and drops B11.
    Hulda draws from the pouch and drops F2.

    Hour 2 of 10
      Sky      F3 (due to soak you)  H13  B13
    """)
}

test "you may take a cloud against advice, and then be told to drop it" {
  expect transcript(13, "draw, drop M10, take V12, hint, drop V12").contains("""
    The wind whispers: drop V12
    Which cloud will you drop?
    You drop V12.
    Grom takes V13 from the sky and drops C1.
    Hulda takes C2 from the sky and drops C6.
    """)
}

test "a crowded sky goes on to a second line, under its first cloud" {
  printed = transcript(25, "draw, drop A12, draw, drop B9, draw, drop C6, draw, drop A6")
  expect printed.contains("""
      Hulda    took and holds S9
      Sky      C3 (due to soak you)  B9 (due to soak you)  H9 (due to soak you)
               C9 (due to soak you)  A13
      Loose
    """)
  expect printed.contains("""
      Hulda    took and holds S9
      Sky      B3 (due to soak you)  V5  C6 (due to soak you)  A9 (due to soak you)
               B12 (due to soak you)  H12 (due to soak you)  C12 (due to soak you)
      Loose
    """)
}

test "a cloud that would end in column 81 goes on the next line, with its warning" {
  expect transcript(67, "draw, drop M12, take S12, drop M7").contains("""
    Hour 3 of 10
      Sky      C6 (due to soak you)  B9 (due to soak you)  M10
               V12 (due to soak you)
      Bank
    """)
}

test "a Sky row of exactly 80 columns stays whole" {
  expect transcript(355, "draw, drop F10, take A12, drop H3").contains("""
    Hour 3 of 10
      Sky      H6 (due to soak you)  C6 (due to soak you)  M9 (due to soak you)  F13
      Bank
    """)
}

test "on your last turn, a hint takes the cloud that leaves the least now" {
  typed = "draw, drop A8, draw, drop C8, draw, drop B10, draw, drop S12, hint"
  expect transcript(167, typed).contains("""
    Hour 5: your last turn
      Grom     took and holds A9 C9
      Hulda    took and holds B12
      Sky      M4  V5  H14
      Bank     C4 C5 C10 C11
      Loose    S1 A2 S3 A6 B12  (weight 24)
      By kind  A2 A6 | B12 | C4 C5 C10 C11 | S1 S3
    Draw, or take a cloud from the sky?
    The wind whispers: take M4
    """)
}

test "a list with an empty or unknown weather is refused, even a spare one" {
  run = run_main("--seed 1 --days 1 --weather={each("", "hail", "fog,,gale", "fog,hail")}")
  expect run.exit_code == 2 and run.stdout == ""
  expect ["calm", "gale", "fog", "downpour"].all(name => run.stderr.contains(name))
}

test "--help gives --weather, and fits 80 columns" {
  printed = run_main("--help").stdout
  expect printed.contains("--weather") and printed.lines().all(line => line.size <= 80)
}

test "in a gale, a bank of four is loose" {
  printed = transcript(827, "draw", "--weather gale")
  expect printed.contains("""
    Hour 1 of 10
      Weather  gale (a set needs five clouds or more)
      Sky      clear
      Loose    V2 V4 A5 M6 A7 A10 A12 B12 M12  (weight 70)
    """)
  expect printed.contains("""
    You draw V3.
      Front    V2 V3 V4 A5 M6 A7
      Loose    A10 A12 B12 M12  (weight 46)
      By kind  A5 A7 A10 A12 | B12 | M6 M12 | V2 V3 V4
      Move      leaves  Grom sees  Hulda sees  rains on
      drop V2       46  V3         V4          Grom
      drop V3       70  V4         V5          you
    """)
}

test "in fog, a front is loose" {
  printed = transcript(22, "look, draw", "--weather Fog,gale,FOG,calm")
  expect printed.contains("\n=== Day 1 of 3. You lead. ===\n")
  expect printed.count("""
    Hour 1 of 10
      Weather  fog (no fronts, only banks)
      Sky      clear
      Loose    S1 V2 C3 F3 H3 A4 A8 B9 A11  (weight 44)
    """)
    == 2
  expect printed.contains("""
    You draw A5.
      Bank     A4 A5 A8 A11
      Loose    S1 V2 C3 F3 H3 B9  (weight 21)
    """)
}

test "in a downpour, the table of drops stops at 12" {
  printed = transcript(264, "draw", "--weather downpour")
  expect printed.contains("\n  Weather  downpour (clouds burst past 12, and a soaking costs 4)\n")
  expect printed.contains("""
      drop H9       62  H10        H11         Grom
      drop H10      31  H11        H12         you
      drop S11      20  S12        -           Hulda
      drop V12       8  -          -           Grom
    Which cloud will you drop?
    """)
}

test "the game waits after a forecast, and quit leaves from there" {
  day_one = "draw, drop M10, draw, drop A5, draw, drop H6, draw, call S7"
  two_lines = "Tomorrow: gale (a set needs five clouds or more).\nType next to begin day 2.\n"
  expect transcript(13, "{day_one}, look, hint, draw, next day")
    .ends_with("\nTotal gloom: you -3, Grom 0, Hulda 0.\n{two_lines.repeat(5)}{farewell}")
}

test "the end of the input leaves from there too" {
  typed = "draw\ndrop A10\ndraw\ndrop M3\ntake M6\ndrop C2\ntake C5\ndrop F2\ndraw\ndrop F8\n"
  run = run_main("--seed 2 --days 2", input: typed)
  expect run.exit_code == 0 and run.stdout.ends_with("""
    Total gloom: Grom -5, you 12, Hulda 39.
    Tomorrow: fog (no fronts, only banks).
    Type next to begin day 2.
    You knock out your pipe and go home.

    """)
}

test "the largest seed has a tomorrow" {
  early = "draw, drop V11, take V9, drop A12, draw, drop S12, draw, drop H7"
  late = "take H10, drop V9, draw, drop M7, draw, drop M5"
  expect transcript(u64.max_value(), "{early}, {late}").contains("""
    Total gloom: Hulda -5, Grom 23, you 26.
    Tomorrow: downpour (clouds burst past 12, and a soaking costs 4).
    Type next to begin day 2.
    """)
}

test "calm days play as they always did, with a wait after all but the last" {
  days = [
    "draw, drop A12, take V7, drop F2, draw, drop B2, draw, drop H5, draw, drop A5, NEXT",
    "take H12, drop C11, draw, drop M11, take S4, drop B6, draw, drop F6, ",
    "take V12, drop C7, draw, drop F9, draw, drop A3, draw, call H3",
  ]
  printed = transcript(7, days.join(", "), "--weather calm")
  expect not printed.contains("  Weather") and printed.count("Tomorrow") == 2
  expect printed.contains("""
    Total gloom: you 2, Hulda 8, Grom 13.
    Tomorrow: calm (the usual rules).
    Type next to begin day 2.

    === Day 2 of 3. Grom leads. ===
    Grom draws from the pouch and drops H10.
    """)
  expect printed.contains("""
    Total gloom: you 2, Hulda 19, Grom 61.
    Tomorrow: calm (the usual rules).
    Type next to begin day 3.

    === Day 3 of 3. Hulda leads. ===
    Hulda draws from the pouch and drops V11.
    """)
  expect printed.ends_with("""
    Total gloom: you 19, Hulda 21, Grom 61.
    You win! The valley will speak well of your weather for years.

    """)
}

test "during a day, the giants don't follow next, though help lists it" {
  printed = transcript(827, "next, help", "--weather gale")
  expect printed.contains("""
    The giants don't follow. Type help for the commands.
    Nothing to take, so type draw.
    """)
  expect printed.contains("\n  next  ")
}

test "before your first move, there's nothing to take back" {
  expect transcript(7, "undo, draw").contains("""
    Nothing to take, so type draw.
    {no_move}
    Nothing to take, so type draw.
    You draw M10.
    """)
}

test "undo takes back a take, and goes no further" {
  expect transcript(7, "draw, drop A12, take V7, undo, undo, take V13").contains("""
    Which cloud will you drop?
    Taken back: take V7.

    Hour 2 of 10
      Hulda    took and holds A14
      Sky      V7  V13
      Loose    B2 F2 V2 V3 A5 M7 B9 V9 M10  (weight 49)
      By kind  A5 | B2 B9 | F2 | M7 M10 | V2 V3 V9
    Draw, or take a cloud from the sky?
    {no_move}
    Draw, or take a cloud from the sky?
    You take V13.
      Bank     V2 V3 V9 V13
    """)
}

test "lines that aren't moves don't get in undo's way, and help lists it" {
  printed = transcript(11, "draw, drop B9, v13, help, rules, look, hint, drop S1, undo V13, UNDO")
  expect printed.contains("\n  undo  ") and printed.contains("""
    You aren't holding S1.
    Which cloud will you drop?
    The giants don't follow. Type help for the commands.
    Which cloud will you drop?
    Taken back: take V13.

    Hour 2 of 10
      Grom     took and holds B10
      Sky      C12 (due to soak you)  V13
    """)
}

test "undo may be used twice in a turn, and leaves no trace" {
  printed = transcript(11, "draw, drop B9, take C12, undo, take V13, undo, draw, drop V7")
  expect printed.contains("\nTaken back: take C12.\n")
  expect printed.contains("\nTaken back: take V13.\n")
  expect without_slips(printed) == transcript(11, "draw, drop B9, draw, drop V7")
}

test "undo names the move as a hint would, and shows the weather again" {
  early = "draw, drop S10, take C11, drop A12"
  printed = transcript(3, "{early}, V9, undo, F9", "--weather fog")
  expect printed.contains("""
    Taken back: take V9.

    Hour 3 of 10
      Weather  fog (no fronts, only banks)
    """)
  expect without_slips(printed) == transcript(3, "{early}, F9", "--weather fog")
}

test "undo puts back one of two equal clouds, works on a last turn and is free" {
  options = "--weather downpour --days 1"
  early = "draw, drop C9, draw, drop M11, take S4, drop H7"
  late = "take H10, undo, draw, drop A1, take F7, undo, take V8, drop F5"
  printed = transcript(21, "{early}, {late}", options)
  expect printed.contains("""
    Taken back: take H10.

    Hour 4 of 10
      Weather  downpour (clouds burst past 12, and a soaking costs 4)
      Sky      F4 (due to soak you)  H10 (due to soak you)  H10 (due to soak you)
    """)
  expect printed.contains("\nTaken back: take F7.\n\nHour 5: your last turn\n")
  expect printed.contains("\nTotal gloom: Grom 11, you 13, Hulda 13.\n")
  expect without_slips(printed)
    == transcript(21, "{early}, draw, drop A1, take V8, drop F5", options)
}

test "a scored day is final, even once the next has begun" {
  early = "draw, drop A11, take C13, drop M8, draw, drop M4"
  late = "take M14, drop M2, take M10, drop F2, draw, call V1"
  printed = transcript(4, "{early}, {late}, undo, next, undo", "--days 2")
  two_lines = "Tomorrow: gale (a set needs five clouds or more).\nType next to begin day 2.\n"
  expect printed.contains("you -5, Grom 6, Hulda 28.\n{two_lines.repeat(2)}\n=== Day 2 of 2. ")
  expect printed.contains("""
    Draw, or take a cloud from the sky?
    {no_move}
    Draw, or take a cloud from the sky?
    """)
}

test "a draw can't be taken back, since it has shown you the top of the pouch" {
  printed = transcript(7, each("draw, undo", "draw, drop A12, take V7, undo, draw, undo"))
  expect printed.contains("\nWhich cloud will you drop?\n{no_move}\nWhich cloud will you drop?\n")
}

test "a drop can't be taken back once a rival has dropped a hidden cloud" {
  // In the second game, neither rival draws.
  printed = if each(false, true) {
    transcript(7, "draw, drop A12, undo")
  } else {
    transcript(13, "draw, drop M10, take V12, drop V12, undo")
  }

  question = "Draw, or take a cloud from the sky?"
  expect printed.contains("\n{question}\n{no_move}\n{question}\n")
}

test "a drop that showed no hidden cloud is taken back, with the rain after it" {
  early = "draw, drop F12, take S13"
  printed = transcript(339, "{early}, h12, undo, drop S13", "--days 1")
  expect printed.contains("\n  Grom     took and holds F13\n  Hulda    took and holds V12\n")
  expect printed.contains("""
    You drop H12.
    Grom draws from the pouch and drops F13.
    Hulda draws from the pouch and drops V12.
      /// H14 bursts and soaks you.
    """)
  expect printed.cut_text("\nTaken back: drop H12.\n").1
    == transcript(339, "{early}, drop S13", "--days 1").cut_text("\nYou take S13.\n").1
}

test "on her last turn, Hulda drops her stray and keeps her front" {
  early = "draw, drop S11, take A9, drop F11, take V9, drop B7, draw, drop H6"
  printed = transcript(721, "{early}, take B13, drop F7", "--days 1")
  expect printed.contains("\nHulda takes S5 from the sky and drops V9.\n")
  expect printed.contains("\nTotal gloom: Grom -3, you 0, Hulda 0.\n")
}

test "on his last turn, Grom pays nothing to see you wet" {
  typed = "draw, drop A12, take S14, drop F12, take V8, drop H7, take S8, call A7"
  printed = transcript(616, typed, "--days 1")
  expect printed.contains("""
    You call the forecast! The others get one last turn.
    Grom draws from the pouch and drops H3.
    Hulda takes C10 from the sky and drops B12.

    THE FORECAST
    """)
  expect printed.contains("\nTotal gloom: you -3, Grom 0, Hulda 11.\n")
}

test "after a call, a hint drops what leaves the least, whoever that feeds" {
  one = "draw, drop F12, draw, drop F8, draw, drop C4, draw, drop V8, take B14"
  expect hint_after(1837, one, "--days 1") == "drop C9"
  other = "draw, drop M12, draw, drop C9, draw, drop H3, draw, drop C10, draw"
  expect hint_after(173, other) == "drop H10"
}

test "in hour 10, a hint counts the soaking that its own drop would bring" {
  early = "draw, drop B6, draw, drop H3, draw, drop A11, draw, drop B9, take F11, drop A7"
  late = "draw, drop V3, draw, drop A2, draw, drop C10, draw, drop C3, draw"

  // C7 leaves 21. S10 leaves 18, but would come back to soak you for 4.
  expect hint_after(1301, "{early}, {late}", "--days 1 --weather downpour") == "drop C7"
}

test "of two last drops that leave equally little, a hint picks what feeds less" {
  // F4 leaves nothing loose too, but Grom took a fleece.
  typed = "draw, drop C11, draw, drop H8, draw, drop A8, draw, drop C8, take V7"
  expect hint_after(70, typed, "--days 1") == "drop V4"
}

test "a drop is final once a rival has called, but a last take isn't" {
  early = "draw, drop F10, take M3, drop M1, draw, drop B8, draw, drop A6"
  printed = transcript(3302, "{early}, undo, take C6, undo, undo", "--days 1")

  // Both rivals drop clouds that they were seen to take, so only the call makes this final.
  expect printed.contains("""
    You drop A6.
    Grom takes C7 from the sky and drops M2.
    Grom calls the forecast! The others get one last turn.
    Hulda takes M3 from the sky and drops F12.
    """)
  question = "Draw, or take a cloud from the sky?"
  expect printed.contains("\n{question}\n{no_move}\n{question}\nYou take C6.\n")
  expect printed.contains("\nTaken back: take C6.\n\nHour 5: your last turn\n")
  expect printed.count(no_move) == 2 and printed.count("Taken back") == 1
}

test "help says that a call makes a move final, and that a take never is" {
  expect transcript(1, "help").contains("""
      undo      take back your last move, unless you've seen a new cloud or a rival
                has called since (a take can always be taken back)
      look
    """)
}

test "rules and help are followed by the question that was waiting" {
  printed = transcript(1, "rules, help, draw, ?")
  (pick, drop) = ("Nothing to take, so type draw.", "Which cloud will you drop?")
  expect printed.contains("\n{pick}\n{guide.rules()}\n{pick}\n{commands.help}\n{pick}\nYou draw ")
  expect printed.ends_with("\n{drop}\n{commands.help}\n{drop}\n{farewell}")
}

test "between two days, rules and help are followed by tomorrow's weather" {
  day_one = "draw, drop M10, draw, drop A5, draw, drop H6, draw, call S7"
  two_lines = "Tomorrow: gale (a set needs five clouds or more).\nType next to begin day 2.\n"
  expect transcript(13, "{day_one}, rules, help, ", "--days 2").contains("""
    {two_lines}{guide.rules()}
    {two_lines}{commands.help}
    {two_lines}
    === Day 2 of 2. Grom leads. ===
    Grom draws from the pouch and drops S11.
    Hulda draws from the pouch and drops A11.

    Hour 1 of 10
    """)
}

test "a move that's out of turn or too early is refused, with the reason" {
  printed = transcript(7, "drop A12, take F7, draw, draw, call A12, A12")
  expect printed.contains("""
    Nothing to take, so type draw.
    First draw, or take a cloud from the sky.
    Nothing to take, so type draw.
    There's no F7 in the sky. Clouds thicken, so go by the Sky row.
    Nothing to take, so type draw.
    You draw M10.
    """)
  expect printed.contains("""
    Which cloud will you drop?
    You have your cloud for this turn. Now drop one.
    Which cloud will you drop?
    It's too early. Nobody calls the forecast before hour 4.
    Which cloud will you drop?
    You drop A12.
    """)
}

test "a call is refused if it leaves too much, or if a rival has called" {
  early = "draw, drop F12, draw, drop F8, draw, drop C4"
  late = "draw, call V8, drop V8, take B14, call C9, drop C9"
  printed = transcript(1837, "{early}, {late}", "--days 1")
  expect printed.contains("""
    That leaves a loose weight of 25, and a call needs 3 or less.
    Which cloud will you drop?
    You drop V8.
    """)
  expect printed.contains("""
    The forecast has been called already. Just drop a cloud.
    Which cloud will you drop?
    You drop C9.
    """)
  expect printed.contains("\nTotal gloom: Hulda -5, you 22, Grom 37.\n")
}

test "with no call, dusk falls after hour 10" {
  early = "draw, drop C12, draw, drop F12, draw, drop F8, draw, drop V10, draw, drop M9"
  late = "draw, drop B8, take B11, drop H6, draw, drop A6, take H12, drop F6, draw, drop C5"
  printed = transcript(39, "{early}, {late}", "--days 1 --weather gale")
  expect printed.contains("\nHour 10: your last turn, unless a rival calls\n")
  expect printed.ends_with("""
    Hulda draws from the pouch and drops V12.
      /// A14 bursts and soaks you.

    Dusk falls. THE FORECAST
    Over you: overcast, with drizzle later.
      Front    V8 C9 F10 B11 H12
      Loose    B3 A5 H5 S5  (weight 18)
      Gloom    18 loose + 14 rain = 32
    Over Grom: bright spells, some cloud.
      Front    S1 V2 A3 S4 H5
      Loose    B1 F1 C2 M2  (weight 6)
      Gloom    6 loose + 12 rain = 18
    Over Hulda: squally; bring the sheep in.
      Loose    A1 F2 F3 H3 M3 A4 C4 B6 S9  (weight 35)
      Gloom    35 loose + 12 rain = 47

    Total gloom: Grom 18, you 32, Hulda 47.
    Grom wins, and blows a smug smoke ring round the moon.

    """)
}

test "a call on the day's last turn gives you an hour 11, and all three can tie" {
  early = "draw, drop H10, draw, drop A10, draw, drop B8, draw, drop C10, draw, drop S8"
  late = "draw, drop M10, draw, drop H9, draw, drop F11, take S7, drop B4, draw, drop S7"
  printed = transcript(60, "{early}, {late}, draw, drop V3", "--days 1 --weather gale")
  expect printed.contains("""
    Hulda calls the forecast! The others get one last turn.

    Hour 11: your last turn
    """)
  expect printed.contains("\nGrom draws from the pouch and drops F3.\n\nTHE FORECAST\n")
  expect printed.ends_with("""
      Gloom    1 loose + 20 rain - 5 for a right call = 16

    Total gloom: you 16, Grom 16, Hulda 16.
    All three tie. The valley calls it changeable.

    """)
}

test "two giants with the least gloom share the win" {
  typed = "draw, drop A10, draw, drop F10, draw, drop H11, take M6, drop V7, take H6, drop M2"
  expect transcript(112, typed, "--days 1").ends_with("""
    Total gloom: you 1, Grom 1, Hulda 3.
    You and Grom share the win, and a pipe.

    """)
}

test "a game of no days is refused, by the option's name" {
  run = run_main("--seed 1 --days 0")
  expect run.exit_code == 2 and run.stdout == "" and run.stderr.contains("--days")
}
