import ./helpers { cloud, follow_curl, nearly, pass, staged }

// Everyone draws fleeces and could call, and the only curl is the one under test.
fn day_at(turn: Int, called_at: Int?, curl: Cloud, weather: Weather) -> Day {
  hand = "B5 B6 B7 B8 F3 F10 F12 A1 {curl}"
  hands = Seat.all.map(seat => if Int(seat) == turn % 3 { hand } else { nearly })
  var today = staged(hands[0], hands[1], hands[2], draws: "F1", weather: weather)
  for at in 0..turn {
    if at == called_at {
      today.play(:draw)
      today.play(:call(cloud("V11")))
    } else {
      pass(edit today)
    }
  }

  today
}

test "what a giant is told of a drop is what then happens, up to the day's end" {
  // The turn of the drop, and that of any call before it.
  (turn, called_at) = each(
    (0, none),
    (16, none),
    (26, none),
    (27, none),
    (28, none),
    (29, none),
    (10, some(9)),
    (11, some(9)),
    (30, some(29)),
    (31, some(29)),
  )
  curl = Cloud { kind: :curl, height: each(1..=14) }
  weather = each(Weather.calm, :downpour)
  var today = day_at(turn, called_at, curl, weather)
  today.play(:draw)
  seen = of(today)
  today.play(:drop(curl))

  fate = follow_curl(today, curl)
  expect seen.rain_target(curl) == fate.soaked
  expect seen.is_last_turn() == not fate.players.has(seen.seat)
  for steps in 1..=2 {
    expect seen.on_arrival(curl, steps) == fate.offer_after(steps)
  }
}
