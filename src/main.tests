// The whole program's input and options. The main_*.tests files run it by these helpers too.
import server/scenarios { CommandResult, run_command }

with scenarios

pub const farewell = "You knock out your pipe and go home.\n"

// These lines play the first day of seed 13.
pub const whole_first_day = "draw, drop M10, draw, drop A5, draw, drop H6, draw, call S7"

pub const gale_tomorrow =
  "Tomorrow: gale (a set needs five clouds or more).\nType next to begin day 2.\n"

// Runs the whole program on a simulated machine.
pub fn run_main(arguments: Str, input: Str = "") -> CommandResult {
  var run: CommandResult? = none
  scenarios.run(main, autostart: false, () => { run = run_command(arguments, input) })
  run else panic("the scene runs the command")
}

// What a game prints for these lines, which are separated by commas, until the player leaves.
pub fn transcript(seed: u64, typed: Str, options: Str = "") -> Text {
  run = run_main("--seed {seed} {options}", input: "{typed.replace(", ", "\n")}\nquit\n")
  expect run.exit_code == 0 and run.stderr == ""
  run.stdout
}

test "a turn is played from typed lines, and the end of the input quits" {
  run = run_main("--seed 1", input: "draw\r\nv9\n")
  expect run.exit_code == 0 and run.stderr == ""
  expect run.stdout.starts_with("THE PIPE SMOKERS' WEATHER (seed 1)\n")
  expect run.stdout.contains("\nYou draw C3.\n") and run.stdout.contains("\nYou drop V9.\nGrom ")
  expect run.stdout.contains("\nHour 2 of 10\n") and run.stdout.ends_with("go home.\n")
}

test "nothing is read after quit" {
  expect run_main("--seed 1", input: "quit\ndraw\n") == run_main("--seed 1")
}

test "a game has three days, and the seed that it prints plays it again" {
  run = run_main("", input: "draw\n")
  seed = run.stdout.lines()[0].trim_prefix("THE PIPE SMOKERS' WEATHER (seed ").trim_suffix(")")
  expect run.stdout.contains("\n=== Day 1 of 3. You lead. ===\n")
  expect run_main("--seed {seed}", input: "draw\n") == run
}

test "a game may have any number of days" {
  days = each(1, 101, Int.max_value())
  expect run_main("--days {days}").stdout.contains("\n=== Day 1 of {days}. You lead. ===\n")
}

test "a game of no days is refused, by the option's name" {
  run = run_main("--seed 1 --days 0")
  expect run.exit_code == 2 and run.stdout == "" and run.stderr.contains("--days")
}

test "a wrong option is refused" {
  run = run_main(each("--days 0", "--days x", "--seed -1", "extra"))
  expect run.exit_code == 2 and run.stdout == ""
}

test "a list with an empty or unknown weather is refused, even a spare one" {
  run = run_main("--seed 1 --days 1 --weather={each("", "hail", "fog,,gale", "fog,hail")}")
  expect run.exit_code == 2 and run.stdout == ""
  expect ["calm", "gale", "fog", "downpour"].all(name => run.stderr.contains(name))
}

test "--help gives --weather, and fits 80 columns" {
  printed = run_main("--help").stdout
  expect printed.contains("--weather") and printed.lines().all(line => line.size <= 80)
}
