import ./helpers { cards, cloud }

test "a giant is known to hold what they took, until they drop it" {
  history: List<Event> = [
    :grabbed(:you, cloud("F7")),
    :grabbed(:grom, cloud("A3")),
    :grabbed(:you, cloud("V2")),
    :dropped(:grom, cloud("F7")),
    :dropped(:you, cloud("V2")),
  ]
  expect tells_of(history, :you) == Tells { held: cards("F7"), spurned: [:veil] }
  expect tells_of(history, :hulda) == Tells {}
}

fn appetite_after_f7(offered: Str) -> Int { Tells { held: cards("F7") }.appetite(cloud(offered)) }

test appetite_after_f7 {
  "F1"  => 4
  "F8"  => 7
  "A6"  => 3
  "A10" => 1
  "A7"  => 0
  "A11" => 0
}

test "dropping a kind says that it isn't for a bank, and taking one says that it may be" {
  var history: List<Event> = [:grabbed(:you, cloud("F7")), :dropped(:you, cloud("F12"))]
  expect tells_of(history, :you).appetite(cloud("F1")) == 0
  history.push(:grabbed(:you, cloud("F13")))
  expect tells_of(history, :you).appetite(cloud("F1")) == 8
}
