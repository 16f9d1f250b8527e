import ./helpers { cards, names_of }

// The sets, and then the loose cards.
fn laid_out(names: Str, weather: Weather = :calm) -> Text {
  hand = cards(names)
  best = arrange(hand, weather)
  (best.sets + [best.loose]).map(picks => names_of(picked(hand, picks))).join(" / ")
}

test laid_out {
  ""                           => ""
  "A1 B2 C3"                   => "A1 B2 C3"
  "F1 F5 F9"                   => "F1 F5 F9"
  "C3 A1 F4 B2 V9"             => "C3 A1 F4 B2 / V9"
  "A1 B2 C3 F5"                => "A1 B2 C3 F5"
  "A1 B2 C2 F4"                => "A1 B2 C2 F4"
  "A13 B14 C1 F2"              => "A13 B14 C1 F2"
  "F7 F7 F1 F14 A2"            => "F7 F7 F1 F14 / A2"
  "A1 B2 C3 F4 H5 M6 S7 V8 A9" => "A1 B2 C3 F4 H5 M6 S7 V8 A9 / "
}

test "in a gale, a front and a bank both need five" {
  expect laid_out("A1 B2 C3 H4 F6 F8 F10 F12", :gale) == "A1 B2 C3 H4 F6 F8 F10 F12"
  expect laid_out("A1 B2 C3 H4 M5 F8", :gale) == "A1 B2 C3 H4 M5 / F8"
  expect laid_out("A1 F4 F6 F8 F10 F12", :gale) == "F4 F6 F8 F10 F12 / A1"
}

test "in fog, heights in a row count for nothing, and a bank still needs four" {
  expect laid_out("A1 B2 C3 H4 M5 F6 F7 F8", :fog) == "A1 B2 C3 H4 M5 F6 F7 F8"
  expect laid_out("M5 F6 F7 F8 F9 A10", :fog) == "F6 F7 F8 F9 / M5 A10"
}

test "a card that two sets want goes where it saves the most" {
  expect laid_out("F1 F2 F3 F9 A10 B11 C12") == "F9 A10 B11 C12 / F1 F2 F3"
  expect laid_out("F10 F12 F14 F4 A1 B2 C3") == "F10 F12 F14 F4 / A1 B2 C3"
}

test "a long set gives up a card to complete another" {
  expect loose_weight(cards("F1 F3 F12 F14 F7 A8 B9 C10 V5"), :calm) == 5
}

test "two equal clouds can serve two sets" {
  expect loose_weight(cards("F1 F3 F12 F7 F7 A8 B9 C10"), :calm) == 0
}

test "the hand with the most possible sets" {
  expect loose_weight(cards("F1 F2 F3 F4 F5 F6 F7 F8 F9 F10"), :calm) == 0
}

fn is_plainly_a_set(pile: [Cloud], weather: Weather) -> Bool {
  heights = pile.map(cloud => cloud.height).sorted()
  rises = every i in 1..heights.size { heights[i] == heights[i - 1] + 1 }
  is_one_kind = Set.of(pile.map(cloud => cloud.kind)).size == 1
  match weather {
    :calm | :downpour => pile.size >= 4 and (rises or is_one_kind)
    :gale => pile.size >= 5 and (rises or is_one_kind)
    :fog => pile.size >= 4 and is_one_kind
  }
}

// Deals each card to the first pile, the second, or neither. Ten cards can't make three sets.
fn plain_least(rest: [Cloud], first: [Cloud], second: [Cloud], weather: Weather) -> Int? {
  if rest.is_empty() {
    first_stands = first.is_empty() or is_plainly_a_set(first, weather)
    return if first_stands and (second.is_empty() or is_plainly_a_set(second, weather)) {
      0
    } else {
      none
    }
  }

  ways: List<Int?> = [
    plain_least(rest[1..], first + [rest[0]], second, weather),
    if first.is_empty() {
      none
    } else {
      plain_least(rest[1..], first, second + [rest[0]], weather)
    },
    plain_least(rest[1..], first, second, weather).map(least => least + rest[0].height),
  ]
  ways.filter_map(way => way).min()
}

// With few kinds and heights, sets often compete for a card.
type FewKinds = Int where 0 <= it < 3
type FewHeights = Int where 1 <= it <= 7

test "the least weight of nine low clouds agrees with trying every way" (
  drawn: [(FewKinds, FewHeights); 9],
) {
  hand = drawn.map(((kind, height)) => Cloud { kind: clouds.Kind.all[kind], height })
  weather = each(Weather.all)
  expect loose_weight(hand, weather) == plain_least(hand, [], [], weather)
}

test "the least weight of ten high clouds agrees with trying every way" (
  drawn: [(FewKinds, FewHeights); 10],
) {
  hand = drawn.map(((kind, depth)) => Cloud { kind: clouds.Kind.all[7 - kind], height: 15 - depth })
  weather = each(Weather.all)
  expect loose_weight(hand, weather) == plain_least(hand, [], [], weather)
}

test "the least weight of any nine clouds agrees with trying every way" (hand: [Cloud; 9]) {
  weather = each(Weather.all)
  expect loose_weight(hand, weather) == plain_least(hand, [], [], weather)
}

test "weighing every drop at once agrees with weighing each by itself" (hand: [Cloud; 10]) {
  weather = each(Weather.all)
  expect left_by_each_drop(hand, weather)
    == hand.map(one => loose_weight(clouds.without(hand, one), weather))
}

test "every choice of heights is a front just if it's enough in a row, and not in fog" {
  weather = each(Weather.all)
  ladder = cards("A7 B14 C1 F8 H3 M12 S5 V10 A2 B9 C13 F4 H11 M6")
  for picks in 0..u16(1) << 14 {
    pile = picked(ladder, picks)
    expect is_front(pile, weather) == is_plainly_a_set(pile, weather)
  }
}
