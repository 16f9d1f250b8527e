import ./helpers { at_hour_four, call_and_finish, nearly, pass, scattered, staged }

test "the forecast shows each hand and how its gloom adds up" {
  var today =
    at_hour_four("B5 C6 H7 M8 F3 F10 F12 A1 V12", "S1 S3 S5 S7 V2 V4 V6 V8 V9", scattered, "F1")
  call_and_finish(edit today, "V12")
  scores = forecast.scores(today)
  expect forecast_for(today, scores).join("\n") == """

    THE FORECAST
    Over you: fair, with a wisp or two.
      Bank     F1 F3 F10 F12
      Front    B5 C6 H7 M8
      Loose    A1  (weight 1)
      Gloom    1 loose + 2 rain + 10 for a wrong call = 13
    Over Grom: glorious, not a stray cloud anywhere.
      Front    S1 V2 S3 V4 S5 V6 S7 V8 V9
      Loose    none
      Gloom    0 loose = 0
    Over Hulda: thunder, hail and a plague of frogs.
      Loose    A1 A2 B4 B5 C7 C8 H10 H11 M11  (weight 59)
      Gloom    59 loose = 59
    """
}

test "a right call is taken off" {
  var today = at_hour_four(nearly, scattered, scattered, draws: "F1")
  call_and_finish(edit today, "V11")
  expect forecast_for(today, forecast.scores(today))
    .has("  Gloom    1 loose - 5 for a right call = -4")
}

test "a day without a call ends at dusk" {
  var today = staged(scattered, scattered, scattered, draws: "F1")
  for _ in 0..30 { pass(edit today) }
  expect forecast_for(today, forecast.scores(today))[1] == "Dusk falls. THE FORECAST"
}

test outlook {
  0  => "glorious, not a stray cloud anywhere"
  1  => "fair, with a wisp or two"
  3  => "fair, with a wisp or two"
  4  => "bright spells, some cloud"
  12 => "bright spells, some cloud"
  13 => "overcast, with drizzle later"
  25 => "overcast, with drizzle later"
  26 => "squally; bring the sheep in"
  45 => "squally; bring the sheep in"
  46 => "thunder, hail and a plague of frogs"
}

expect standings([12, -4, 30]) == "Total gloom: Grom -4, you 12, Hulda 30."
expect verdict([1, 2, 3]).starts_with("You win!")
expect verdict([3, 2, 1]).starts_with("Hulda wins")
expect verdict([1, 2, 1]).starts_with("You and Hulda share")
expect verdict([2, 1, 1]).starts_with("Grom and Hulda share")
expect verdict([1, 1, 1]).starts_with("All three tie")
