import ./helpers { cards }

fn chance_of(names: Str, weather: Weather) -> Int { chance_of_a_set(cards(names), weather) }

test chance_of {
  "A5 B6 C7 F8", :calm    => 100
  "A5 B6 C7", :calm       => 65
  "A5 B6 C8", :calm       => 50
  "A5 B6", :calm          => 30
  "A5 B8", :calm          => 20
  "A5 B9", :calm          => 0
  "A5 B6 C7 F8 H9", :gale => 100
  "A5 B6 C7 F8", :gale    => 65
  "A5 B6 C7 F9", :gale    => 50
  "A5 B6 C7 F10", :gale   => 0
  "F1 F4 F8 F12", :gale   => 50
  "F1 F4 F8", :gale       => 20
  "A5 B6", :gale          => 12
  "A5 B9", :gale          => 8
  "A5 B6 C7 F8", :fog     => 0
  "A5 B6 C7", :fog        => 0
  "F5 F6 F7", :fog        => 50
  "F1 F4 F8 F12", :fog    => 100
}

test "in fog, clouds of different kinds are worth nothing together" (heights: [clouds.Height; 8]) {
  hand = List.filled_by(8, at => Cloud { kind: clouds.Kind.all[at], height: heights[at] })
  expect groups_in(hand, :fog).is_empty()
  expect sets.loose_weight(hand, :fog) == heights.sum()
}
