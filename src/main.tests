import server/scenarios { run_command }

fn with_tool(scene: fn()) { scenarios.run(main, autostart: false, scene) }

test "a turn is played from typed lines, and the end of the input quits" with scenarios {
  with_tool(() => {
    run = run_command("--seed 1", input: "draw\r\nv9\n")
    expect run.exit_code == 0 and run.stderr == ""
    expect run.stdout.starts_with("THE PIPE SMOKERS' WEATHER (seed 1)\n")
    expect run.stdout.contains("\nYou draw C3.\n") and run.stdout.contains("\nYou drop V9.\nGrom ")
    expect run.stdout.contains("\nHour 2 of 10\n") and run.stdout.ends_with("go home.\n")
  })
}

test "a game has three days, and the seed that it prints plays it again" with scenarios {
  with_tool(() => {
    run = run_command("", input: "draw\n")
    seed = run.stdout.lines()[0].trim_prefix("THE PIPE SMOKERS' WEATHER (seed ").trim_suffix(")")
    expect run.stdout.contains("\n=== Day 1 of 3. You lead. ===\n")
    expect run_command("--seed {seed}", input: "draw\n") == run
  })
}

test "nothing is read after quit" with scenarios {
  with_tool(() => {
    expect run_command("--seed 1", input: "quit\ndraw\n") == run_command("--seed 1")
  })
}

test "the rules and the help fit 80 columns" with scenarios {
  with_tool(() => {
    printed = run_command("--seed 1", input: "rules\nhelp\n").stdout
    expect printed.contains("\nCALLING ") and printed.contains("\n  call F7 ")
    expect printed.lines().all(line => line.size <= 80)
  })
}

test "a game may have any number of days" with scenarios {
  with_tool(() => {
    days = each(1, 101, Int.max_value())
    expect run_command("--days {days}").stdout.contains("\n=== Day 1 of {days}. You lead. ===\n")
  })
}

test "a wrong option is refused" with scenarios {
  with_tool(() => {
    run = run_command(each("--days 0", "--days x", "--seed -1", "extra"))
    expect run.exit_code == 2 and run.stdout == ""
  })
}

// What a game prints for these lines, which are separated by commas, until the player leaves.
fn transcript(seed: u64, typed: Str, options: Str = "") -> Text {
  run = run_command("--seed {seed} {options}", input: "{typed.replace(", ", "\n")}\nquit\n")
  expect run.exit_code == 0 and run.stderr == ""
  run.stdout
}

test "a hint passes over a cloud that it would only drop again" with scenarios {
  with_tool(() => {
    printed = transcript(13, "draw, drop M10, hint")
    expect printed.contains("\n  Sky      V12 (due to soak you)\n")
    expect printed.contains("\nThe wind whispers: draw\n")
  })
}

test "a hint passes over a cloud that it would only call with" with scenarios {
  with_tool(() => {
    printed = transcript(57, "draw, drop C1, draw, drop B12, take F4, drop F10, hint")
    expect printed.contains("\n  Sky      V10  A12 (due to soak you)  F13\n")
    expect printed.contains("\nThe wind whispers: draw\n")
  })
}

test "a rival passes over a cloud that it would only drop again" with scenarios {
  with_tool(() => {
    expect transcript(568, "draw, drop H10").contains("""
      You drop H10.
      Grom draws from the pouch and drops B11.
      Hulda draws from the pouch and drops F2.

      Hour 2 of 10
        Sky      F3 (due to soak you)  H13  B13
      """)
  })
}

test "you may take a cloud against advice, and then be told to drop it" with scenarios {
  with_tool(() => {
    expect transcript(13, "draw, drop M10, take V12, hint, drop V12").contains("""
      The wind whispers: drop V12
      Which cloud will you drop?
      You drop V12.
      Grom takes V13 from the sky and drops C1.
      Hulda takes C2 from the sky and drops C6.
      """)
  })
}

test "a crowded sky goes on to a second line, under its first cloud" with scenarios {
  with_tool(() => {
    printed = transcript(25, "draw, drop A12, draw, drop B9, draw, drop C6, draw, drop A6")
    expect printed.contains("""
        Hulda    took and holds S9
        Sky      C3 (due to soak you)  B9 (due to soak you)  H9 (due to soak you)
                 C9 (due to soak you)  A13
        Loose
      """)
    expect printed.contains("""
        Hulda    took and holds S9
        Sky      B3 (due to soak you)  V5  C6 (due to soak you)  A9 (due to soak you)
                 B12 (due to soak you)  H12 (due to soak you)  C12 (due to soak you)
        Loose
      """)
  })
}

test "a cloud that would end in column 81 goes on the next line, with its warning" with scenarios {
  with_tool(() => {
    expect transcript(67, "draw, drop M12, take S12, drop M7").contains("""
      Hour 3 of 10
        Sky      C6 (due to soak you)  B9 (due to soak you)  M10
                 V12 (due to soak you)
        Bank
      """)
  })
}

test "a Sky row of exactly 80 columns stays whole" with scenarios {
  with_tool(() => {
    expect transcript(355, "draw, drop F10, take A12, drop H3").contains("""
      Hour 3 of 10
        Sky      H6 (due to soak you)  C6 (due to soak you)  M9 (due to soak you)  F13
        Bank
      """)
  })
}

test "on your last turn, a hint takes the cloud that leaves the least now" with scenarios {
  with_tool(() => {
    typed = "draw, drop A8, draw, drop C8, draw, drop B10, draw, drop S12, hint"
    expect transcript(167, typed).contains("""
      Hour 5: your last turn
        Grom     took and holds A9 C9
        Hulda    took and holds B12
        Sky      M4  V5  H14
        Bank     C4 C5 C10 C11
        Loose    S1 A2 S3 A6 B12  (weight 24)
        By kind  A2 A6 | B12 | C4 C5 C10 C11 | S1 S3
      Draw, or take a cloud from the sky?
      The wind whispers: take M4
      """)
  })
}

test "a list with an empty or unknown weather is refused, even a spare one" with scenarios {
  with_tool(() => {
    run = run_command("--seed 1 --days 1 --weather={each("", "hail", "fog,,gale", "fog,hail")}")
    expect run.exit_code == 2 and run.stdout == ""
    expect ["calm", "gale", "fog", "downpour"].all(name => run.stderr.contains(name))
  })
}

test "--help gives --weather, and fits 80 columns" with scenarios {
  with_tool(() => {
    printed = run_command("--help").stdout
    expect printed.contains("--weather") and printed.lines().all(line => line.size <= 80)
  })
}

test "in a gale, a bank of four is loose" with scenarios {
  with_tool(() => {
    printed = transcript(827, "draw", "--weather gale")
    expect printed.contains("""
      Hour 1 of 10
        Weather  gale (a set needs five clouds or more)
        Sky      clear
        Loose    V2 V4 A5 M6 A7 A10 A12 B12 M12  (weight 70)
      """)
    expect printed.contains("""
      You draw V3.
        Front    V2 V3 V4 A5 M6 A7
        Loose    A10 A12 B12 M12  (weight 46)
        By kind  A5 A7 A10 A12 | B12 | M6 M12 | V2 V3 V4
        Move      leaves  Grom sees  Hulda sees  rains on
        drop V2       46  V3         V4          Grom
        drop V3       70  V4         V5          you
      """)
  })
}

test "in fog, a front is loose" with scenarios {
  with_tool(() => {
    printed = transcript(22, "look, draw", "--weather Fog,gale,FOG,calm")
    expect printed.contains("\n=== Day 1 of 3. You lead. ===\n")
    expect printed.count("""
      Hour 1 of 10
        Weather  fog (no fronts, only banks)
        Sky      clear
        Loose    S1 V2 C3 F3 H3 A4 A8 B9 A11  (weight 44)
      """)
      == 2
    expect printed.contains("""
      You draw A5.
        Bank     A4 A5 A8 A11
        Loose    S1 V2 C3 F3 H3 B9  (weight 21)
      """)
  })
}

test "in a downpour, the table of drops stops at 12" with scenarios {
  with_tool(() => {
    printed = transcript(264, "draw", "--weather downpour")
    expect printed.contains("\n  Weather  downpour (clouds burst past 12, and a soaking costs 4)\n")
    expect printed.contains("""
        drop H9       62  H10        H11         Grom
        drop H10      31  H11        H12         you
        drop S11      20  S12        -           Hulda
        drop V12       8  -          -           Grom
      Which cloud will you drop?
      """)
  })
}

test "the game waits after a forecast, and quit leaves from there" with scenarios {
  with_tool(() => {
    day_one = "draw, drop M10, draw, drop A5, draw, drop H6, draw, call S7"
    two_lines = "Tomorrow: gale (a set needs five clouds or more).\nType next to begin day 2.\n"
    farewell = "You knock out your pipe and go home.\n"
    expect transcript(13, "{day_one}, look, hint, draw, next day")
      .ends_with("\nTotal gloom: you -3, Grom 0, Hulda 0.\n{two_lines.repeat(5)}{farewell}")
  })
}

test "the end of the input leaves from there too" with scenarios {
  with_tool(() => {
    typed = "draw\ndrop A10\ndraw\ndrop M3\ntake M6\ndrop C2\ntake C5\ndrop F2\ndraw\ndrop F8\n"
    run = run_command("--seed 2 --days 2", input: typed)
    expect run.exit_code == 0 and run.stdout.ends_with("""
      Total gloom: Grom -5, you 12, Hulda 39.
      Tomorrow: fog (no fronts, only banks).
      Type next to begin day 2.
      You knock out your pipe and go home.

      """)
  })
}

test "the largest seed has a tomorrow" with scenarios {
  with_tool(() => {
    early = "draw, drop V11, take V9, drop A12, draw, drop S12, draw, drop H7"
    late = "take H10, drop V9, draw, drop M7, draw, drop M5"
    expect transcript(u64.max_value(), "{early}, {late}").contains("""
      Total gloom: Hulda -5, Grom 23, you 26.
      Tomorrow: downpour (clouds burst past 12, and a soaking costs 4).
      Type next to begin day 2.
      """)
  })
}

test "calm days play as they always did, with a wait after all but the last" with scenarios {
  with_tool(() => {
    days = [
      "draw, drop A12, take V7, drop F2, draw, drop B2, draw, drop H5, draw, drop A5, NEXT",
      "take H12, drop C11, draw, drop M11, take S4, drop B6, draw, drop F6, ",
      "take V12, drop C7, draw, drop F9, draw, drop A3, draw, call H3",
    ]
    printed = transcript(7, days.join(", "), "--weather calm")
    expect not printed.contains("  Weather") and printed.count("Tomorrow") == 2
    expect printed.contains("""
      Total gloom: you 2, Hulda 8, Grom 13.
      Tomorrow: calm (the usual rules).
      Type next to begin day 2.

      === Day 2 of 3. Grom leads. ===
      Grom draws from the pouch and drops H10.
      """)
    expect printed.contains("""
      Total gloom: you 2, Hulda 19, Grom 61.
      Tomorrow: calm (the usual rules).
      Type next to begin day 3.

      === Day 3 of 3. Hulda leads. ===
      Hulda draws from the pouch and drops V11.
      """)
    expect printed.ends_with("""
      Total gloom: you 19, Hulda 21, Grom 61.
      You win! The valley will speak well of your weather for years.

      """)
  })
}

test "during a day, the giants don't follow next, though help lists it" with scenarios {
  with_tool(() => {
    printed = transcript(827, "next, help", "--weather gale")
    expect printed.contains("""
      The giants don't follow. Type help for the commands.
      Nothing to take, so type draw.
      """)
    expect printed.contains("\n  next  ")
  })
}
