import ./helpers { at_hour_four, call_and_finish, nearly, pass, scattered, staged }
import ./weathers { Weather }

// You call with A1 loose, and both rivals then pass.
fn gloom_after_your_call(groms: Str) -> List<Int> {
  var today = at_hour_four(nearly, groms, scattered, draws: "F1")
  call_and_finish(edit today, "V11")
  Seat.all.map(seat => score(today, seat).gloom())
}

test gloom_after_your_call {
  "S1 S3 S5 S7 V2 V4 V6 V8 A12" => [-4, 12, 59]
  "S1 S3 S5 S7 V2 V4 V6 V8 A1"  => [-4, 1, 59]
  "S1 S3 S5 S7 V2 V4 V6 V8 V9"  => [11, 0, 59]
}

// Everyone draws and drops 12s, so all three are soaked several times before and after the call.
fn calls_in_the_rain(caller: Seat, hands: [Text; 3]) -> List<Int> {
  var today = at_hour_four(hands[0], hands[1], hands[2], draws: "S12")
  while today.sky.over != caller { pass(edit today) }
  call_and_finish(edit today, "S12")
  expect scores(today).all(one => one.rain >= 6)
  scores(today).map(one => one.call)
}

test "either rival can beat a call, but only with a lighter hand, however wet" {
  (caller, steps) = (each(Seat.all), each(1, 2))
  (rivals_stray, expected) = each(("A1", 10), ("A2", -5), ("A3", -5))
  two_banks = "F5 F7 F9 F11 V5 V7 V9 V11"
  var hands: [Text; 3] = [scattered, scattered, scattered]
  hands[Int(caller)] = "{two_banks} A2"
  hands[Int(seats.after(caller, steps))] = "{two_banks} {rivals_stray}"
  expect calls_in_the_rain(caller, hands)
    == Seat.all.map(seat => if seat == caller { expected } else { 0 })
}

test "the weather decides whether a call was right" {
  // You have a long bank and A1. Grom has nothing loose, so long as both of his sets count.
  (weather, groms_loose, call) = each((Weather.calm, 0, 10), (:gale, 10, -5), (:fog, 10, -5))
  yours = "F2 F4 F6 F8 F10 F12 F12 A1 V11"
  groms = "A1 B2 C3 H4 S6 S8 S10 S12 S12"
  var today = at_hour_four(yours, groms, scattered, draws: "F1", weather: weather)
  call_and_finish(edit today, "V11")
  expect score(today, :grom).loose == groms_loose and score(today, :you).call == call
}

test "each soaking costs 2, and a day that ends at dusk has no call" {
  var today = staged(scattered, scattered, scattered, draws: "S12")
  for _ in 0..30 { pass(edit today) }

  // Each 12 comes back to rain on whoever dropped it, but Grom's and Hulda's last are still aloft.
  expect Seat.all.map(seat => score(today, seat).gloom()) == [59 + 20, 59 + 18, 59 + 18]
}

test "in a downpour, each soaking costs 4" {
  var today = staged(scattered, scattered, scattered, draws: "S11", weather: :downpour)
  for _ in 0..30 { pass(edit today) }

  // Each 11 rains two seats on, so only Hulda's last, which is bound for Grom, is still aloft.
  expect Seat.all.map(seat => score(today, seat).gloom()) == [59 + 40, 59 + 36, 59 + 40]
}

test winners {
  [5, 9, 7]   => [:you]
  [0, -5, -5] => [:grom, :hulda]
  [3, 3, 3]   => [:you, :grom, :hulda]
}
