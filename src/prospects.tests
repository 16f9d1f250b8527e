import ./day
import ./helpers { cards }

test "on a last turn, the burden is the unmatched weight" (hand: [Cloud; 10]) {
  for at, burden in burdens(hand, is_last_turn: true) {
    expect burden == point * sets.unmatched_weight(day.without(hand, hand[at]), :calm)
  }
}

test "three in a row are worth keeping, until the last turn" {
  hand = cards("A10 B11 C12 F5")
  expect burdens(hand, is_last_turn: false).find_min_by(burden => burden) == 3
  expect burdens(hand, is_last_turn: true).find_min_by(burden => burden) == 2
}
