// A giant's rough guess at how a hand will turn out. It guides play, and is never used for a score.
import ./clouds { Cloud }
import ./day
import ./sets { Picks }
import ./weathers { Weather }

// Guesses are in tenths of a point of gloom.
pub const point = 10

// While there are turns to come, even a light loose card is a nuisance, since it delays a call.
const nuisance = 12

// No cards cost more than a full hand of the heaviest.
const dearest = point * sets.largest_hand * (clouds.highest + nuisance)

type Cost = Int where 0 <= it <= dearest

// Cards that are a set or may become one, and how much of their cost that's likely to save.
data Group { picks: Picks, saving: Cost }

// For each card of the hand, the burden that's left if that card is dropped, with turns to come.
pub fn burdens(hand: [Cloud], weather: Weather) -> List<Int> {
  require hand.size <= sets.largest_hand

  claim result.size == hand.size and every burden in result { -3 * dearest <= burden <= dearest }

  groups = groups_in(hand, weather)
  total = cost(hand)
  List.filled_by(hand.size, at => {
    kept = groups.filter(group => not sets.is_picked(group.picks, at))
    total - cost([hand[at]]) - best_saving(kept, weather)
  })
}

fn cost(cards: [Cloud]) -> Cost {
  require cards.size <= sets.largest_hand

  point * cards.sum(cloud => cloud.height + nuisance)
}

fn groups_in(hand: [Cloud], weather: Weather) -> List<Group> {
  require hand.size <= sets.largest_hand

  claim never panics

  var groups = List<Group>()
  for picks in 0..=sets.whole(hand) {
    if picks.count_ones() < 2 { continue }
    cards = sets.picked(hand, picks)
    prove any at in 0..hand.size { sets.is_picked(picks, at) }
    percent = chance_of_a_set(cards, weather)
    if percent > 0 {
      groups.push(Group { picks, saving: cost(cards) * percent / 100 })
    }
  }

  groups
}

// In percent.
fn chance_of_a_set(cards: [Cloud], weather: Weather) -> Int {
  require cards.size > 0

  claim 0 <= result <= 100

  if cards.size >= weather.smallest_set {
    return if sets.is_bank(cards, weather) or sets.is_front(cards, weather) { 100 } else { 0 }
  }

  heights = cards.map(cloud => cloud.height).sorted()
  span = heights[heights.size - 1] - heights[0]
  all_differ = every at in 1..heights.size { heights[at - 1] != heights[at] }
  suits_a_front = weather.has_fronts and all_differ and span < weather.smallest_set
  suits_a_bank = cards.all(cloud => cloud.kind == cards[0].kind)
  if not suits_a_front and not suits_a_bank { return 0 }
  chance_of_finishing(weather.smallest_set - cards.size, suits_a_front and span < cards.size)
}

// Heights in a row can be finished at either end, so they're the best start.
table chance_of_finishing(missing: Int, is_a_row: Bool) -> Int {
  1 | true  => 65
  1 | false => 50
  2 | true  => 30
  2 | false => 20
  _ | true  => 12
  _ | false => 8
}

// A hand only has room for two sets, or for one in a gale.
fn best_saving(groups: [Group], weather: Weather) -> Int {
  claim 0 <= result <= 2 * dearest

  has_room_for_two = 2 * weather.smallest_set <= day.hand_size
  var best = 0
  for at, first in groups {
    best = max(best, first.saving)
    if not has_room_for_two { continue }
    for second in groups[..at] {
      if (first.picks & second.picks) == 0 { best = max(best, first.saving + second.saving) }
    }
  }

  best
}
