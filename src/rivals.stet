// How the program's giants choose their moves.
import ./clouds { Cloud }
import ./day { Move }
import ./prospects { point }
import ./view { View }

// What a draw from the pouch is expected to gain. A cloud in the sky has to beat it.
const draw_gain = 7 * point

pub fn choose(seen: View) -> Move uses nothing {
  require seen.phase is not :over

  if seen.phase is :picking { pick(seen) } else { discard(seen) }
}

fn pick(seen: View) -> Move {
  var choice = Move.draw, best_gain = draw_gain
  for cloud in seen.sky {
    burdens = prospects.burdens(copy seen.hand + [cloud], seen.is_last_turn())
    as_it_is = burdens[seen.hand.size]
    gain = as_it_is - (burdens.min() else panic("a hand isn't empty"))
    if gain > best_gain {
      choice = :grab(cloud)
      best_gain = gain
    }
  }

  choice
}

fn discard(seen: View) -> Move {
  if seen.caller is none and best_call(seen) is some(cloud) { return :call(cloud) }
  burdens = prospects.burdens(seen.hand, seen.is_last_turn())
  :drop(seen.hand[burdens.find_min_by(burden => burden) else panic("a hand isn't empty")])
}

// The cloud to drop with a call, if the hand is light enough for one.
fn best_call(seen: View) -> Cloud? {
  weights = prospects.burdens(seen.hand, is_last_turn: true)
  at = try weights.find_min_by(weight => weight)
  if weights[at] <= day.most_to_call * point { seen.hand[at] } else { none }
}
