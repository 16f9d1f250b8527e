import ./helpers { at_hour_four, cloud, nearly, pass, scattered, staged }

// You call with A1 unmatched, and both rivals then pass.
fn gloom_after_your_call(groms: Str) -> List<Int> {
  var today = at_hour_four(nearly, groms, scattered, draws: "F1")
  today.play(:draw)
  today.play(:call(cloud("V11")))
  pass(edit today)
  pass(edit today)
  Seat.all.map(seat => score(today, seat).gloom())
}

test gloom_after_your_call {
  "S1 S3 S5 S7 V2 V4 V6 V8 A12" => [-4, 12, 59]
  "S1 S3 S5 S7 V2 V4 V6 V8 A1"  => [-4, 1, 59]
  "S1 S3 S5 S7 V2 V4 V6 V8 V9"  => [11, 0, 59]
}

test "each soaking costs 2, and a day that ends at dusk has no call" {
  var today = staged(scattered, scattered, scattered, draws: "S12")
  for _ in 0..30 { pass(edit today) }

  // Each 12 comes back to rain on whoever dropped it, but Grom's and Hulda's last are still aloft.
  expect Seat.all.map(seat => score(today, seat).gloom()) == [59 + 20, 59 + 18, 59 + 18]
}

test winners {
  [5, 9, 7]   => [:you]
  [0, -5, -5] => [:grom, :hulda]
  [3, 3, 3]   => [:you, :grom, :hulda]
}
