import ./helpers { cards, cloud }

test "a giant is known to hold what they took, until they drop it" {
  history: List<Event> = [
    :took(:you, cloud("F7")),
    :took(:grom, cloud("A3")),
    :took(:you, cloud("V2")),
    :dropped(:grom, cloud("F7")),
    :dropped(:you, cloud("V2")),
  ]
  expect tells_of(history, :you) == Tells { held: cards("F7"), spurned: [:veil] }
  expect tells_of(history, :hulda) == Tells {}
}

fn appetite_after_f7(offered: Str, weather: Weather) -> Int {
  Tells { held: cards("F7") }.appetite(cloud(offered), weather)
}

test appetite_after_f7 {
  "F1", :calm     => 4
  "F8", :calm     => 7
  "A6", :calm     => 3
  "A10", :calm    => 1
  "A7", :calm     => 0
  "A11", :calm    => 0
  "F8", :fog      => 4
  "A6", :fog      => 0
  "A11", :gale    => 1
  "A12", :gale    => 0
  "F8", :downpour => 7
}

test "dropping a kind says that it isn't for a bank, and taking one says that it may be" {
  var history: List<Event> = [:took(:you, cloud("F7")), :dropped(:you, cloud("F12"))]
  expect tells_of(history, :you).appetite(cloud("F1"), :calm) == 0
  history.push(:took(:you, cloud("F13")))
  expect tells_of(history, :you).appetite(cloud("F1"), :calm) == 8
}
