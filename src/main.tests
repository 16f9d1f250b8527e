// The whole program's input and options. The main_*.tests files run it by these helpers too.
import server/scenarios { CommandResult, run_command }

with scenarios

pub const farewell = "You knock out your pipe and go home.\n"

// These lines play the first day of seed 13.
pub const whole_first_day = "draw, drop M10, draw, drop A5, draw, drop H6, draw, call S7"

pub const gale_tomorrow =
  "Tomorrow: gale (a set needs five clouds or more).\nType next to begin day 2.\n"

// Runs the whole program on a simulated machine.
pub fn run_main(arguments: Str, input: Str = "") -> CommandResult {
  var run: CommandResult? = none
  scenarios.run(main, autostart: false, () => { run = run_command(arguments, input) })
  run else panic("the scene runs the command")
}

// What a game prints for these lines, which are separated by commas, until the player leaves.
pub fn transcript(seed: u64, typed: Str, options: Str = "") -> Text {
  run = run_main("--seed {seed} {options}", input: "{typed.replace(", ", "\n")}\nquit\n")
  expect run.exit_code == 0 and run.stderr == ""
  run.stdout
}

test "a turn is played from typed lines, and the end of the input quits" {
  run = run_main("--seed 1", input: "draw\r\nv9\n")
  expect run.exit_code == 0 and run.stderr == ""
  expect run.stdout.starts_with("THE PIPE SMOKERS' WEATHER (seed 1)\n")
  expect run.stdout.contains("\nYou draw C3.\n") and run.stdout.contains("\nYou drop V9.\nGrom ")
  expect run.stdout.contains("\nHour 2 of 10\n") and run.stdout.ends_with("go home.\n")
}

test "the README's example plays as it's shown" {
  printed = transcript(13, whole_first_day, "--days 1")
  expect printed.contains("""
    Hour 1 of 10
      Sky      clear
      Front    A3 C4 V5 H6 H7 C8
      Loose    A5 S7 M10  (weight 22)
      By kind  A3 A5 | C4 C8 | H6 H7 | M10 | S7 | V5
    Nothing to take, so type draw.
    You draw M6.
      Front    A3 C4 V5 M6 H7
      Front    A5 H6 S7 C8
      Loose    M10  (weight 10)
      By kind  A3 A5 | C4 C8 | H6 H7 | M6 M10 | S7 | V5
      Move      leaves  Grom sees  Hulda sees  rains on
      drop A3       10  A4         A5          you
      drop C4       31  C5         C6          Hulda
      drop A5       23  A6         A7          Grom
      drop V5       23  V6         V7          Grom
      drop H6       22  H7         H8          you
      drop M6       22  M7         M8          you
      drop H7       10  H8         H9          Hulda
      drop S7       10  S8         S9          Hulda
      drop C8       28  C9         C10         Grom
      drop M10       0  M11        M12         Hulda
    Which cloud will you drop?
    You drop M10.
    Grom takes M11 from the sky and drops F1.
    Hulda takes F2 from the sky and drops V11.

    Hour 2 of 10
      Grom     took and holds M11
      Hulda    took and holds F2
      Sky      V12 (due to soak you)
      Front    A3 C4 V5 M6 H7
      Front    A5 H6 S7 C8
      Loose    none
      By kind  A3 A5 | C4 C8 | H6 H7 | M6 | S7 | V5
    Draw, or take a cloud from the sky?
    """)
  expect printed.ends_with("""
    Total gloom: you -3, Grom 0, Hulda 0.
    You win! The valley will speak well of your weather for years.

    """)
}

test "nothing is read after quit" {
  expect run_main("--seed 1", input: "quit\ndraw\n") == run_main("--seed 1")
}

test "a game has three days, and the seed that it prints plays it again" {
  run = run_main("", input: "draw\n")
  seed = run.stdout.lines()[0].trim_prefix("THE PIPE SMOKERS' WEATHER (seed ").trim_suffix(")")
  expect run.stdout.contains("\n=== Day 1 of 3. You lead. ===\n")
  expect run_main("--seed {seed}", input: "draw\n") == run
}

test "a game may have any number of days" {
  days = each(1, 101, Int.max_value())
  expect run_main("--days {days}").stdout.contains("\n=== Day 1 of {days}. You lead. ===\n")
}

test "a game of no days is refused, by the option's name" {
  run = run_main("--seed 1 --days 0")
  expect run.exit_code == 2 and run.stdout == "" and run.stderr.contains("--days")
}

test "a wrong option is refused" {
  run = run_main(each("--days 0", "--days x", "--seed -1", "extra"))
  expect run.exit_code == 2 and run.stdout == ""
}

test "a list with an empty or unknown weather is refused, even a spare one" {
  run = run_main("--seed 1 --days 1 --weather={each("", "hail", "fog,,gale", "fog,hail")}")
  expect run.exit_code == 2 and run.stdout == ""
  expect ["calm", "gale", "fog", "downpour"].all(name => run.stderr.contains(name))
}

test "--help gives --weather, and fits 80 columns" {
  printed = run_main("--help").stdout
  expect printed.contains("--weather") and printed.lines().all(line => line.size <= 80)
}
