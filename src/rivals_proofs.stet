// Proofs of how the giants play, over a real day. Nothing here is ever run.
part of rivals

import ./day { Day }

// A giant who makes both moves of a turn as `choose` says, be it a rival or a player who follows
// the hints, keeps the cloud that they take.
pub fn a_taken_cloud_is_kept(take today: Day) -> ProofOnly<Bool> fails nothing {
  claim result

  if today.phase() is not :picking { return proof_only(true) }
  seen = view.of(today)
  :take(taken) = choose(seen) else return proof_only(true)
  today.play(:take(taken)) catch _ { return proof_only(false) }
  prove identical(view.of(today), seen.if_taking(taken))
  next = choose(view.of(today))
  proof_only(next is :drop(let_go) | :call(let_go) and let_go != taken)
}

// A last turn is any turn after a call, or in hour 10, which follows the first 27.
pub proof fn a_last_drop_leaves_the_least_gloom(today: Day, other: Cloud) {
  require today.phase() is :dropping and today.hand(today.sky.over).has(other)
  require today.caller is not none or today.turn >= 27

  spec held = today.hand(today.sky.over)
  claim if choose(view.of(today)) returns :drop(chosen)
      and sets.loose_weight(clouds.without(held, chosen), today.weather) returns left
      and sets.loose_weight(clouds.without(held, other), today.weather) returns other_left {
    left + own_rain(today, chosen) <= other_left + own_rain(today, other)
  }
}

// What a cloud's rain costs the giant who drops it on a last turn. The sky is back over them only
// if the day has three turns to run, and the cloud has to burst on just that third step.
spec fn own_rain(today: Day, cloud: Cloud) -> Int {
  (ceiling, price) = if today.weather is :downpour { (12, 4) } else { (14, 2) }
  if today.ends_at - today.turn == 3 and cloud.height + 2 == ceiling { price } else { 0 }
}
