// Lemmas for `left_by_drop`: leaving a card out of a hand's picks is as good as taking it out of
// the hand, though the cards after it then have other positions. Nothing here is ever run.
part of sets

// The rest is the hand without its card at `gap`.
spec fn has_gap(hand: [Cloud], rest: [Cloud], gap: Int) -> Bool {
  0 <= gap < hand.size <= largest_hand and rest == hand[..gap] + hand[gap + 1..]
}

spec fn below(gap: Int) -> Picks {
  if 0 <= gap < 16 { (u16(1) << gap) - 1 } else { 0 }
}

// Turns positions in the rest into those of the same cards in the hand.
spec fn opened(picks: Picks, gap: Int) -> Picks {
  (picks & below(gap)) | ((picks & ~below(gap)) <<% 1)
}

// Turns positions in the hand into those of the same cards in the rest.
spec fn closed(picks: Picks, gap: Int) -> Picks {
  (picks & below(gap)) | ((picks >> 1) & ~below(gap))
}

proof fn same_cards(hand: [Cloud], rest: [Cloud], gap: Int, picks: Picks) {
  require has_gap(hand, rest, gap)

  claim picked(hand, opened(picks, gap)) == picked(rest, picks)
  claim weight(hand, opened(picks, gap)) == weight(rest, picks)

  same_cards_so_far(hand, rest, gap, picks, rest.size)
}

proof fn same_cards_so_far(hand: [Cloud], rest: [Cloud], gap: Int, picks: Picks, count: Int) {
  require has_gap(hand, rest, gap) and 0 <= count <= rest.size

  claim picked_before(hand, opened(picks, gap), count + Int(count >= gap))
    == picked_before(rest, picks, count)

  prove not is_picked(opened(picks, gap), gap)

  if count > 0 {
    last = count - 1
    same_cards_so_far(hand, rest, gap, picks, last)
    prove is_picked(picks, last) == is_picked(opened(picks, gap), last + Int(last >= gap))
    prove rest[last] == hand[last + Int(last >= gap)]
  }
}

// The picked cards among the hand's first few.
spec fn picked_before(hand: [Cloud], picks: Picks, end: Int) -> [Cloud] {
  if not 0 < end <= hand.size { return [] }
  picked_before(hand, picks, end - 1)
    + if end <= 16 and is_picked(picks, end - 1) { [hand[end - 1]] } else { [] }
}

// Sets that can be laid from the rest can be laid from the hand, and leave as much.
proof fn laid_in_the_hand(
  hand: [Cloud],
  rest: [Cloud],
  gap: Int,
  free: Picks,
  sets: [Picks],
  weather: Weather,
) {
  require has_gap(hand, rest, gap) and free < 512 and can_lay(rest, free, sets, weather)

  spec moved = sets.map(set => opened(set, gap))
  claim can_lay(hand, opened(free, gap), moved, weather)
  claim weight(hand, left_over(opened(free, gap), moved)) == weight(rest, left_over(free, sets))

  if sets.size == 0 {
    same_cards(hand, rest, gap, free)
  } else {
    same_cards(hand, rest, gap, sets[0])
    laid_in_the_hand(hand, rest, gap, free & ~sets[0], sets[1..], weather)
    prove moved[1..] == sets[1..].map(set => opened(set, gap))
    prove opened(free & ~sets[0], gap) == opened(free, gap) & ~moved[0]
  }
}

// Sets that can be laid from the hand without that card can be laid from the rest.
proof fn laid_in_the_rest(
  hand: [Cloud],
  rest: [Cloud],
  gap: Int,
  free: Picks,
  sets: [Picks],
  weather: Weather,
) {
  require has_gap(hand, rest, gap)
    and free < 512
    and can_lay(hand, opened(free, gap), sets, weather)

  spec moved = sets.map(set => closed(set, gap))
  claim can_lay(rest, free, moved, weather)
  claim weight(rest, left_over(free, moved)) == weight(hand, left_over(opened(free, gap), sets))

  if sets.size == 0 {
    same_cards(hand, rest, gap, free)
  } else {
    prove (sets[0] & ~opened(free, gap)) == 0
    prove opened(moved[0], gap) == sets[0]
    prove opened(free & ~moved[0], gap) == opened(free, gap) & ~sets[0]
    prove (moved[0] & ~free) == 0
    same_cards(hand, rest, gap, moved[0])
    laid_in_the_rest(hand, rest, gap, free & ~moved[0], sets[1..], weather)
    prove moved[1..] == sets[1..].map(set => closed(set, gap))
  }
}
