// A giant's rough guess at how a hand will turn out. It guides play, and is never used for a score.
import ./clouds { Cloud }
import ./sets { Picks }
import ./weathers { Weather }

// Guesses are in tenths of a point of gloom.
pub const point = 10

// While there are turns to come, even a light loose card is a nuisance, since it delays a call.
const nuisance = 12

// No cards cost more than a full hand of the heaviest.
const dearest = point * sets.largest_hand * (clouds.highest + nuisance)

type Cost = Int where 0 <= it <= dearest

// Cards that are a set or may become one, and how much of their cost that's likely to save.
data Group { picks: Picks, saving: Cost }

// For each card of the hand, the burden that's left if that card is dropped. On a last turn,
// nothing more can be collected, so it's just the unmatched weight.
pub fn burdens(hand: [Cloud], is_last_turn: Bool) -> List<Int> {
  require hand.size <= sets.largest_hand

  claim result.size == hand.size and every burden in result { -3 * dearest <= burden <= dearest }

  groups = groups_in(hand, is_last_turn)
  total = cost(hand, is_last_turn)
  List.filled_by(hand.size, at => {
    kept = groups.filter(group => not sets.is_picked(group.picks, at))
    total - cost([hand[at]], is_last_turn) - best_saving(kept)
  })
}

fn cost(cards: [Cloud], is_last_turn: Bool) -> Cost {
  require cards.size <= sets.largest_hand

  point * cards.sum(cloud => cloud.height + if is_last_turn { 0 } else { nuisance })
}

fn groups_in(hand: [Cloud], is_last_turn: Bool) -> List<Group> {
  require hand.size <= sets.largest_hand

  claim never panics

  fewest = if is_last_turn { Weather.calm.smallest_set } else { 2 }
  var groups = List<Group>()
  for picks in 0..=sets.whole(hand) {
    if picks.count_ones() < fewest { continue }
    cards = sets.picked(hand, picks)
    prove any at in 0..hand.size { sets.is_picked(picks, at) }
    percent = chance_of_a_set(cards)
    if percent > 0 {
      groups.push(Group { picks, saving: cost(cards, is_last_turn) * percent / 100 })
    }
  }

  groups
}

// In percent. Three in a row can be finished at either end, so they're the best start.
fn chance_of_a_set(cards: [Cloud]) -> Int {
  require cards.size > 0

  claim 0 <= result <= 100

  if cards.size >= Weather.calm.smallest_set {
    return if sets.is_bank(cards, :calm) or sets.is_front(cards, :calm) { 100 } else { 0 }
  }

  heights = cards.map(cloud => cloud.height).sorted()
  span = heights[heights.size - 1] - heights[0]
  all_differ = every at in 1..heights.size { heights[at - 1] != heights[at] }
  is_one_kind = cards.all(cloud => cloud.kind == cards[0].kind)
  if all_differ and span < cards.size {
    if cards.size == 3 { 65 } else { 30 }
  } else if is_one_kind or (all_differ and span < Weather.calm.smallest_set) {
    if cards.size == 3 { 50 } else { 20 }
  } else {
    0
  }
}

// A hand only has room for two sets.
fn best_saving(groups: [Group]) -> Int {
  claim 0 <= result <= 2 * dearest

  var best = 0
  for at, first in groups {
    best = max(best, first.saving)
    for second in groups[..at] {
      if (first.picks & second.picks) == 0 { best = max(best, first.saving + second.saving) }
    }
  }

  best
}
