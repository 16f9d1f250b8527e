import ./day { Day }
import ./helpers { at_hour_four, cloud, nearly, pass, scattered, staged }

fn shown(today: Day) -> Text { table_for(view.of(today)).join("\n") }

test "before a pick, the table shows the sky and the best arrangement" {
  var today = staged(nearly, scattered, scattered, draws: "S9")
  for _ in 0..3 { pass(edit today) }
  expect shown(today) == """

    Hour 2 of 10
      Sky      S10  S11  S12 (due to soak you)
      Front    B5 C6 H7 M8
      Loose    A1 F3 F10 V11 F12  (weight 37)
      By kind  A1 | B5 | C6 | F3 F10 F12 | H7 | M8 | V11
    Draw, or take a cloud from the sky?
    """
}

test "it shows what a rival took from the sky" {
  var today = staged(nearly, scattered, scattered, draws: "S2")
  pass(edit today)
  today.play(:grab(cloud("S3")))
  today.play(:drop(cloud("A1")))
  pass(edit today)
  expect shown(today).starts_with("\nHour 2 of 10\n  Grom     took and holds S3\n  Sky ")
}

test "before a drop, it shows where each loose cloud would go" {
  var today = staged(nearly, scattered, scattered, draws: "S14")
  today.play(:draw)
  expect shown(today).ends_with("""
      Drop  leaves  Grom sees  Hulda sees  rains on
      A1        50  A2         A3          Hulda
      F3        48  F4         F5          you
      F10       41  F11        F12         Hulda
      V11       40  V12        V13         Grom
      F12       39  F13        F14         you
      S14       37  -          -           Grom
    Which cloud will you drop?
    """)
}

test "it points out a call, once calls are open" {
  var early = staged(nearly, scattered, scattered, draws: "F1")
  early.play(:draw)
  expect not shown(early).contains("call")

  var today = at_hour_four(nearly, scattered, scattered, draws: "F1")
  today.play(:draw)
  expect shown(today).contains("Grom      or: call V11\n")
  expect shown(today).count("call") == 1
}

test "it foretells nothing after the day's end" {
  var today = staged(nearly, scattered, scattered, draws: "S14")
  for _ in 0..27 { pass(edit today) }
  expect shown(today).starts_with("\nHour 10: your last turn\n")
  today.play(:draw)
  expect shown(today).contains("V12        V13         -\n")
  expect shown(today).contains("F13        F14         you\n")
}

test "a turn is told on one line" {
  events: List<Event> = [
    :dropped(:you, cloud("A3")),
    :rained(:grom, cloud("F14")),
    :grabbed(:grom, cloud("A4")),
    :dropped(:grom, cloud("V9")),
    :called(:grom),
  ]
  expect story(events) == [
    "You drop A3.",
    "  /// F14 bursts and soaks Grom.",
    "Grom takes A4 from the sky and drops V9.",
    "Grom calls the forecast! The others get one last turn.",
  ]
}
