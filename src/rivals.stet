// How the program's giants choose their moves.
import ./clouds { Cloud }
import ./day { Move }
import ./forecast
import ./prospects { point }
import ./seats { Seat }
import ./sky
import ./tracking
import ./view { View }

// What a draw from the pouch is expected to gain. A cloud in the sky has to beat it.
const draw_gain = 7 * point

// Caution is what a giant will pay to deny one unit of a rival's appetite, and spite is what
// they'll pay to aim a cloud's rain at a rival.
table Temper | caution: Int | spite: Int | calls_with: Int {
  stormy     | 4            | 15         | day.most_to_call
  wary       | 10           | 5          | 1
}

fn temper_of(seat: Seat) -> Temper {
  if seat is :grom { :stormy } else { :wary }
}

pub fn choose(seen: View) -> Move uses nothing {
  require seen.phase is not :over

  if seen.phase is :picking { pick(seen) } else { discard(seen) }
}

fn pick(seen: View) -> Move {
  var choice = Move.draw, best_gain = draw_gain
  for cloud in seen.sky {
    burdens = prospects.burdens(copy seen.hand + [cloud], seen.is_last_turn())
    as_it_is = burdens[seen.hand.size]
    gain = as_it_is - (burdens.min() else panic("a hand isn't empty"))
    if gain > best_gain {
      choice = :grab(cloud)
      best_gain = gain
    }
  }

  choice
}

fn discard(seen: View) -> Move {
  if seen.are_calls_open() and best_call(seen) is some(cloud) { return :call(cloud) }
  burdens = prospects.burdens(seen.hand, seen.is_last_turn())
  costs = List.filled_by(burdens.size, at => burdens[at] + cost_aloft(seen, seen.hand[at]))
  :drop(seen.hand[costs.find_min_by(cost => cost) else panic("a hand isn't empty")])
}

// What this cloud may do once it's dropped: feed a rival, as it will be when it reaches them, or
// rain.
fn cost_aloft(seen: View, cloud: Cloud) -> Int {
  temper = temper_of(seen.seat)
  var cost = 0
  for steps in 1..=2 {
    if seen.on_arrival(cloud, steps) is some(offered) {
      tells = tracking.tells_of(seen.history, seats.after(seen.seat, steps))
      cost += temper.caution * tells.appetite(offered)
    }
  }

  target = seen.rain_target(cloud) else return cost

  // A low cloud has far to go, and is likely to be taken or to outlast the day.
  if sky.after(cloud, 6) is not none { return cost }
  if target == seen.seat { cost + forecast.per_soaking * point } else { cost - temper.spite }
}

// The cloud to drop with a call, if the hand is light enough for this giant's nerve.
fn best_call(seen: View) -> Cloud? {
  weights = prospects.burdens(seen.hand, is_last_turn: true)
  at = try weights.find_min_by(weight => weight)
  if weights[at] <= temper_of(seen.seat).calls_with * point { seen.hand[at] } else { none }
}
