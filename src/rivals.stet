// How the program's giants choose their moves. A hint is the move that's chosen here for your seat.
part rivals_proofs

import ./clouds { Cloud }
import ./day { Move }
import ./prospects { point }
import ./seats { Seat }
import ./sets
import ./sky
import ./tracking
import ./view { View }

// Caution is what a giant will pay to deny one unit of a rival's appetite, and spite is what
// they'll pay to aim a cloud's rain at a rival, in percent of what the soaking costs.
table Temper | caution: Int | spite: Int | calls_with: Int {
  stormy     | 4            | 75         | day.most_to_call
  wary       | 10           | 25         | 1
}

table temper_of(seat: Seat) -> Temper {
  :grom  => :stormy
  :hulda => :wary
  :you   => :wary  // The hints play as Hulda would.
}

pub fn choose(seen: View) -> Move uses nothing {
  require seen.phase is not :over

  claim match result {
    :draw => seen.phase is :picking
    :take(cloud) => seen.phase is :picking and seen.sky.has(cloud)
    :drop(cloud) => seen.phase is :dropping and seen.hand.has(cloud)
    :call(cloud) => seen.phase is :dropping and seen.are_calls_open() and can_call_with(seen, cloud)
  }

  if seen.phase is :picking { pick(seen) } else { discard(seen) }
}

spec fn can_call_with(seen: View, cloud: Cloud) -> Bool {
  seen.hand.size <= 10
    and seen.hand.has(cloud)
    and sets.loose_weight(clouds.without(seen.hand, cloud), seen.weather) <= 3
}

// What a draw is expected to gain, which a cloud in the sky has to beat. A light hand has less to
// gain.
fn draw_gain(burden: Int) -> Int { min(7 * point, burden / 3) }

// For each cloud of the hand, the burden that's left without it. On a last turn nothing more can be
// collected, so there's no need to guess: it's the loose weight.
fn burdens_of(hand: [Cloud], seen: View) -> List<Int> {
  claim result.size == hand.size
  claim if seen.is_last_turn() {
    every at in 0..hand.size {
      result[at] == point * sets.loose_weight(clouds.without(hand, hand[at]), seen.weather)
    }
  }

  if not seen.is_last_turn() { return prospects.burdens(hand, seen.weather) }
  sets.left_by_each_drop(hand, seen.weather).map(left => left * point)
}

fn pick(seen: View) -> Move {
  claim result is :draw or (result is :take(cloud) and seen.sky.has(cloud))
  claim if result is :take(cloud) { would_keep(seen, cloud) }

  var choice = Move.draw, best_gain = 0
  for cloud in seen.sky {
    burdens = burdens_of(copy seen.hand + [cloud], seen)
    as_it_is = burdens[seen.hand.size]
    at_best = burdens.min() else panic("a hand isn't empty")
    gain = as_it_is - at_best + cost_aloft(seen, cloud).own
    if gain > max(best_gain, draw_gain(as_it_is)) and would_keep(seen, cloud) {
      choice = :take(cloud)
      best_gain = gain
    }
  }

  choice
}

// Taking a cloud only to let it go again wastes the turn, and doesn't even put off its rain.
fn would_keep(seen: View, cloud: Cloud) -> Bool {
  next = discard(seen.if_taking(cloud))
  next != :drop(cloud) and next != :call(cloud)
}

fn discard(seen: View) -> Move {
  if seen.are_calls_open() and best_call(seen) is some(cloud) { return :call(cloud) }
  if seen.is_last_turn() { return :drop(last_drop(seen)) }
  burdens = burdens_of(seen.hand, seen)
  costs = List.filled_by(burdens.size, at => burdens[at] + cost_aloft(seen, seen.hand[at]).total())
  :drop(seen.hand[costs.find_min_by(cost => cost) else panic("a hand isn't empty")])
}

// A giant's own gloom comes first, and what a cloud does to the others only settles a tie.
fn last_drop(seen: View) -> Cloud {
  burdens = burdens_of(seen.hand, seen)
  ranks = List.filled_by(burdens.size, at => {
    aloft = cost_aloft(seen, seen.hand[at])
    (burdens[at] + aloft.own, aloft.others)
  })

  seen.hand[ranks.find_min_by(rank => rank) else panic("a hand isn't empty")]
}

// The cloud to drop with a call, if the hand is light enough for this giant's nerve.
fn best_call(seen: View) -> Cloud? {
  claim if result is some(cloud) { can_call_with(seen, cloud) }

  left = sets.left_by_each_drop(seen.hand, seen.weather)
  if left.all(weight => weight > temper_of(seen.seat).calls_with) { return none }

  // Of the clouds that leave the least, let go the one that does the least harm aloft.
  calling = seen.if_calling()
  ranks = List.filled_by(left.size, at => (left[at], cost_aloft(calling, seen.hand[at]).total()))
  seen.hand[ranks.find_min_by(rank => rank) else panic("a hand isn't empty")]
}

// What a giant reckons that a cloud in the sky will cost them: by raining on them, and by what it
// does to the others. Feeding a rival is a cost, and soaking one is a gain.
data Aloft { own: Int, others: Int }

fn Aloft.total(self) -> Int { @own + @others }

fn cost_aloft(seen: View, cloud: Cloud) -> Aloft {
  claim -seen.weather.per_soaking * point <= result.others <= 1 << 60

  soaking = seen.weather.per_soaking * point
  feeding = cost_of_feeding(seen, cloud)
  match soon_soaks(seen, cloud) {
    none => Aloft { own: 0, others: feeding }
    some(target) if target == seen.seat => Aloft { own: soaking, others: feeding }
    some(_) => Aloft { own: 0, others: feeding - soaking * temper_of(seen.seat).spite / 100 }
  }
}

// Each rival's appetite is for the cloud as it will be when it reaches them.
fn cost_of_feeding(seen: View, cloud: Cloud) -> Int {
  // However long the history is, adding to this can't overflow.
  claim 0 <= result <= 1 << 60

  var cost = 0
  for steps in 1..=2 {
    if seen.on_arrival(cloud, steps) is some(offered) {
      tells = tracking.tells_of(seen.history, seats.after(seen.seat, steps))
      cost += temper_of(seen.seat).caution * tells.appetite(offered, seen.weather)
    }
  }

  cost
}

// Rain only counts if it's due within two rounds of the table. Before any later rain, every giant
// has two chances to take the cloud and the day may well end, so it's no threat yet.
const turns_of_foresight = 2 * 3

fn soon_soaks(seen: View, cloud: Cloud) -> Seat? {
  if sky.turns_to_rain(cloud, seen.weather) > turns_of_foresight { return none }
  seen.rain_target(cloud)
}
