// Fronts and banks, and the arrangement of a hand that leaves the least loose weight.
part sets_proofs

import ./clouds { Cloud }
import ./weathers { Weather }

// A hand is at its largest between picking a cloud up and dropping one.
pub const largest_hand = 10

// Some of a hand's cards, with one bit for each position. Drifting can put two equal clouds in a
// hand, so a card is known by its position and not by its name.
pub type Picks = u16

pub data Arrangement { sets: List<Picks>, loose: Picks }

spec fn are_enough(cards: [Cloud], weather: Weather) -> Bool {
  cards.size >= if weather is :gale { 5 } else { 4 }
}

// Enough clouds of one kind.
spec fn makes_a_bank(cards: [Cloud], weather: Weather) -> Bool {
  are_enough(cards, weather) and every a in cards {
    every b in cards { a.kind == b.kind }
  }
}

// Enough heights in a row, which count for nothing in fog.
spec fn makes_a_front(cards: [Cloud], weather: Weather) -> Bool {
  weather is not :fog and are_enough(cards, weather) and are_in_a_row(cards)
}

spec fn are_in_a_row(cards: [Cloud]) -> Bool {
  any lowest in cards { rises_from(cards, lowest.height) }
}

// There's a card at each height from this one up, for as many heights as there are cards.
spec fn rises_from(cards: [Cloud], low: Int) -> Bool {
  every height in low..low + cards.size { cards.any(cloud => cloud.height == height) }
}

pub fn is_bank(cards: [Cloud], weather: Weather) -> Bool {
  claim result == makes_a_bank(cards, weather)

  cards.size >= weather.smallest_set and cards.all(cloud => cloud.kind == cards[0].kind)
}

// The cards may come in any order. When n heights all differ, and by less than n, they have no gap.
pub fn is_front(cards: [Cloud], weather: Weather) -> Bool {
  claim result == makes_a_front(cards, weather)

  if not weather.has_fronts or cards.size < weather.smallest_set { return false }
  has_no_gap = every i in 0..cards.size {
    every j in 0..i { 0 < (cards[i].height - cards[j].height).abs() < cards.size }
  }

  proof if has_no_gap { close_heights_are_in_a_row(cards) }
  proof heights_in_a_row_are_close(cards)
  has_no_gap
}

pub fn is_picked(picks: Picks, at: Int) -> Bool { 0 <= at < 16 and ((picks >> at) & 1) == 1 }

// Any card can be added to any picks, so the claims about every `Picks` cover every choice of
// cards.
pub proof fn any_cards_can_be_picked(picks: Picks, added: Int, at: Int) {
  require 0 <= added < largest_hand

  claim not is_picked(0, at)
  claim is_picked(picks | (u16(1) << added), at) == (at == added or is_picked(picks, at))
}

pub fn picked(hand: [Cloud], picks: Picks) -> List<Cloud> {
  claim result == range_list(0, hand.size).filter(at => is_picked(picks, at)).map(at => hand[at])
  claim result == picked_before(hand, picks, hand.size)

  var cards = List<Cloud>()
  for at, cloud in hand {
    if is_picked(picks, at) { cards.push(cloud) }
  }

  cards
}

pub fn is_set(hand: [Cloud], picks: Picks, weather: Weather) -> Bool {
  claim result
    == (makes_a_bank(picked(hand, picks), weather) or makes_a_front(picked(hand, picks), weather))

  cards = picked(hand, picks)
  is_bank(cards, weather) or is_front(cards, weather)
}

pub fn weight(hand: [Cloud], picks: Picks) -> Int {
  claim result
    == range_list(0, hand.size).sum(at => if is_picked(picks, at) { hand[at].height } else { 0 })

  picked(hand, picks).sum(cloud => cloud.height)
}

pub fn whole(hand: [Cloud]) -> Picks {
  require hand.size <= largest_hand

  claim every at in 0..16 { is_picked(result, at) == (at < hand.size) }

  (u16(1) << hand.size) - 1
}

// Whether these sets can be laid down one after another, each from the cards that are still free.
pub spec fn can_lay(hand: [Cloud], free: Picks, sets: [Picks], weather: Weather) -> Bool {
  if sets.size == 0 { return true }
  (sets[0] & ~free) == 0
    and is_set(hand, sets[0], weather)
    and can_lay(hand, free & ~sets[0], sets[1..], weather)
}

pub spec fn left_over(free: Picks, sets: [Picks]) -> Picks {
  if sets.size == 0 { free } else { left_over(free & ~sets[0], sets[1..]) }
}

pub fn arrange(hand: [Cloud], weather: Weather) -> Arrangement {
  require hand.size <= largest_hand

  claim can_lay(hand, whole(hand), result.sets, weather)
  claim result.loose == left_over(whole(hand), result.sets)

  // No other way to lay sets down leaves less.
  claim every other: List<Picks> {
    if can_lay(hand, whole(hand), other, weather) {
      weight(hand, result.loose) <= weight(hand, left_over(whole(hand), other))
    }
  }

  // Every card is in exactly one place: in one set, or loose.
  claim every at in 0..hand.size {
    result.sets.count(set => is_picked(set, at)) == if is_picked(result.loose, at) { 0 } else { 1 }
  }

  claim every set in result.sets { is_set(hand, set, weather) }

  best = lightest(hand, whole(hand), possible_sets(hand, weather), weather)
  proof only_sets_are_laid(hand, whole(hand), best.sets, weather)
  prove every at in 0..hand.size {
    best.sets.count(set => is_picked(set, at)) + Int(is_picked(best.loose, at)) == 1
  } by {
    each_card_has_one_place(hand, whole(hand), best.sets, at, weather)
  }

  best
}

pub fn loose_weight(hand: [Cloud], weather: Weather) -> Int {
  require hand.size <= largest_hand

  claim terminates
  claim never panics except ["deep recursion"]

  // Some way to lay sets down leaves this much, and no way leaves less.
  claim any best: List<Picks> {
    can_lay(hand, whole(hand), best, weather)
      and result == weight(hand, left_over(whole(hand), best))
  }

  claim every other: List<Picks> {
    if can_lay(hand, whole(hand), other, weather) {
      result <= weight(hand, left_over(whole(hand), other))
    }
  }

  weight(hand, arrange(hand, weather).loose)
}

// For each cloud of the hand, the loose weight that's left without it. One search for sets
// serves them all, which is several times as fast as weighing each smaller hand by itself.
pub fn left_by_each_drop(hand: [Cloud], weather: Weather) -> List<Int> {
  require hand.size <= largest_hand

  claim result.size == hand.size and every at in 0..hand.size {
    result[at] == loose_weight(clouds.without(hand, hand[at]), weather)
  }

  claim every left in result { 0 <= left <= largest_hand * clouds.highest }

  possible = possible_sets(hand, weather)
  hand.map(cloud => left_by_drop(hand, cloud, possible, weather))
}

fn left_by_drop(hand: [Cloud], cloud: Cloud, possible: [Picks], weather: Weather) -> Int {
  require hand.size <= largest_hand
  proved require hand.has(cloud) and lists_the_sets(hand, whole(hand), possible, weather)

  claim result == loose_weight(clouds.without(hand, cloud), weather)
  claim 0 <= result <= largest_hand * clouds.highest

  gap = hand.find(cloud) else panic("the hand has this cloud")
  best = lightest(hand, whole(hand) & ~(u16(1) << gap), possible, weather)

  // Whichever way is best for the one can be laid down in the other, and leaves as much.
  spec rest = clouds.without(hand, cloud)
  prove (whole(hand) & ~(u16(1) << gap)) == opened(whole(rest), gap)
  proof laid_in_the_rest(hand, rest, gap, whole(rest), best.sets, weather)
  proof laid_in_the_hand(hand, rest, gap, whole(rest), arrange(rest, weather).sets, weather)
  weight(hand, best.loose)
}

// A set comes before those that are part of it, so that a long set isn't split for no gain.
fn possible_sets(hand: [Cloud], weather: Weather) -> List<Picks> {
  require hand.size <= largest_hand

  claim lists_the_sets(hand, whole(hand), result, weather)

  var sets = List<Picks>()
  for picks in reverse 0..whole(hand) + 1 {
    if is_set(hand, picks, weather) { sets.push(picks) }
  }

  sets
}

// The list has only sets, and among them each one that the free cards can make.
spec fn lists_the_sets(hand: [Cloud], free: Picks, list: [Picks], weather: Weather) -> Bool {
  (every set in list { is_set(hand, set, weather) }) and every set: Picks {
    if (set & ~free) == 0 and is_set(hand, set, weather) { list.has(set) }
  }
}

// Tries each set that fits in the free cards as the next one to lay down.
fn lightest(hand: [Cloud], free: Picks, possible: [Picks], weather: Weather) -> Arrangement {
  proved require lists_the_sets(hand, free, possible, weather)

  claim can_lay(hand, free, result.sets, weather) and result.loose == left_over(free, result.sets)
  claim every other: List<Picks> {
    if can_lay(hand, free, other, weather) {
      weight(hand, result.loose) <= weight(hand, left_over(free, other))
    }
  }

  decreases Int(free)

  fitting = possible.filter(set => (set & ~free) == 0)
  var best = Arrangement { sets: [], loose: free }
  for at, set in fitting {
    // The best so far can be laid down, and nothing that starts with an earlier set is lighter.
    invariant can_lay(hand, free, best.sets, weather) and best.loose == left_over(free, best.sets)
    invariant weight(hand, best.loose) <= weight(hand, free)
    invariant every other: List<Picks> {
      if other.size > 0 and fitting[..at].has(other[0]) and can_lay(hand, free, other, weather) {
        weight(hand, best.loose) <= weight(hand, left_over(free, other))
      }
    }

    prove is_set(hand, set, weather) and (set & ~free) == 0
    prove set != 0
    prove (free & ~set) < free  // A set uses some cards up, so the recursion ends.
    rest = lightest(hand, free & ~set, fitting, weather)
    if weight(hand, rest.loose) < weight(hand, best.loose) {
      best = Arrangement { sets: [set] + rest.sets, loose: rest.loose }
    }
  }

  best
}

proof fn each_card_has_one_place(
  hand: [Cloud],
  free: Picks,
  sets: [Picks],
  at: Int,
  weather: Weather,
) {
  require can_lay(hand, free, sets, weather)

  claim sets.count(set => is_picked(set, at)) + Int(is_picked(left_over(free, sets), at))
    == Int(is_picked(free, at))

  if sets.size > 0 {
    each_card_has_one_place(hand, free & ~sets[0], sets[1..], at, weather)
  }
}

proof fn only_sets_are_laid(hand: [Cloud], free: Picks, sets: [Picks], weather: Weather) {
  require can_lay(hand, free, sets, weather)

  claim every set in sets { is_set(hand, set, weather) }

  if sets.size > 0 {
    only_sets_are_laid(hand, free & ~sets[0], sets[1..], weather)
  }
}

spec fn are_close(cards: [Cloud]) -> Bool {
  every i in 0..cards.size {
    every j in 0..i {
      cards[i].height != cards[j].height
        and -cards.size < cards[i].height - cards[j].height < cards.size
    }
  }
}

proof fn close_heights_are_in_a_row(cards: [Cloud]) {
  require cards.size >= 4, are_close(cards)

  claim are_in_a_row(cards)

  if cards.min_by(cloud => cloud.height) is some(lowest) {
    pigeonhole_in_range(cards, cloud => cloud.height, lowest.height, lowest.height + cards.size)
  }
}

proof fn heights_in_a_row_are_close(cards: [Cloud]) {
  claim if are_in_a_row(cards) { are_close(cards) }

  if cards.first_where(cloud => rises_from(cards, cloud.height)) is some(lowest) {
    heights = cards.map(cloud => cloud.height)
    row = range_list(lowest.height, lowest.height + cards.size)
    prove every i in 0..row.size { row[i] == lowest.height + i }
    prove row.all_distinct(height => height)
    prove every height in row { heights.has(height) } by {
      prove cards.any(cloud => cloud.height == height)
      if cards.find_where(cloud => cloud.height == height) is some(at) {
        prove heights[at] == height
      }
    }

    pigeonhole(row, height => height, heights)
    prove every i in 0..cards.size { lowest.height <= heights[i] < lowest.height + cards.size }
  }
}
