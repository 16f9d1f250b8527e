import ./helpers { cards, names_of }

// The sets, and then the loose cards.
fn laid_out(names: Str) -> Text {
  hand = cards(names)
  best = arrange(hand)
  (best.sets + [best.loose]).map(picks => names_of(picked(hand, picks))).join(" / ")
}

test laid_out {
  ""                           => ""
  "A1 B2 C3"                   => "A1 B2 C3"
  "F1 F5 F9"                   => "F1 F5 F9"
  "C3 A1 F4 B2 V9"             => "C3 A1 F4 B2 / V9"
  "A1 B2 C3 F5"                => "A1 B2 C3 F5"
  "A1 B2 C2 F4"                => "A1 B2 C2 F4"
  "A13 B14 C1 F2"              => "A13 B14 C1 F2"
  "F7 F7 F1 F14 A2"            => "F7 F7 F1 F14 / A2"
  "A1 B2 C3 F4 H5 M6 S7 V8 A9" => "A1 B2 C3 F4 H5 M6 S7 V8 A9 / "
}

test "a card that two sets want goes where it saves the most" {
  expect laid_out("F1 F2 F3 F9 A10 B11 C12") == "F9 A10 B11 C12 / F1 F2 F3"
  expect laid_out("F10 F12 F14 F4 A1 B2 C3") == "F10 F12 F14 F4 / A1 B2 C3"
}

test "a long set gives up a card to complete another" {
  expect unmatched_weight(cards("F1 F3 F12 F14 F7 A8 B9 C10 V5")) == 5
}

test "two equal clouds can serve two sets" {
  expect unmatched_weight(cards("F1 F3 F12 F7 F7 A8 B9 C10")) == 0
}

test "the hand with the most possible sets" {
  expect unmatched_weight(cards("F1 F2 F3 F4 F5 F6 F7 F8 F9 F10")) == 0
}

fn is_plainly_a_set(pile: [Cloud]) -> Bool {
  heights = pile.map(cloud => cloud.height).sorted()
  rises = every i in 1..heights.size { heights[i] == heights[i - 1] + 1 }
  pile.size >= 4 and (rises or Set.of(pile.map(cloud => cloud.kind)).size == 1)
}

// Deals each card to the first pile, the second, or neither. Ten cards can't make three sets.
fn plain_least(rest: [Cloud], first: [Cloud], second: [Cloud]) -> Int? {
  if rest.is_empty() {
    first_stands = first.is_empty() or is_plainly_a_set(first)
    return if first_stands and (second.is_empty() or is_plainly_a_set(second)) { 0 } else { none }
  }

  ways: List<Int?> = [
    plain_least(rest[1..], first + [rest[0]], second),
    if first.is_empty() { none } else { plain_least(rest[1..], first, second + [rest[0]]) },
    plain_least(rest[1..], first, second).map(least => least + rest[0].height),
  ]
  ways.filter_map(way => way).min()
}

// With few kinds and heights, sets often compete for a card.
type FewKinds = Int where 0 <= it < 3
type FewHeights = Int where 1 <= it <= 7

test "the least weight agrees with trying every way" (drawn: [(FewKinds, FewHeights); 9]) {
  hand = drawn.map(((kind, height)) => Cloud { kind: clouds.Kind.all[kind], height })
  expect unmatched_weight(hand) == plain_least(hand, [], [])
}

test "so does that of ten high clouds" (drawn: [(FewKinds, FewHeights); 10]) {
  hand = drawn.map(((kind, depth)) => Cloud { kind: clouds.Kind.all[7 - kind], height: 15 - depth })
  expect unmatched_weight(hand) == plain_least(hand, [], [])
}

test "and that of any nine clouds" (hand: [Cloud; 9]) {
  expect unmatched_weight(hand) == plain_least(hand, [], [])
}

test "every choice of heights is a front just if it's four or more in a row" {
  ladder = cards("A7 B14 C1 F8 H3 M12 S5 V10 A2 B9 C13 F4 H11 M6")
  for picks in 0..u16(1) << 14 {
    pile = picked(ladder, picks)
    expect is_front(pile) == is_plainly_a_set(pile)
  }
}
