// The scored forecast that closes a day. Points are gloom, so the fewer the better.
import ./day { Day }
import ./seats { Seat }
import ./sets { Arrangement, Picks, can_lay, left_over }

pub const right_call = -5
pub const wrong_call = 10

pub data Score { arrangement: Arrangement, loose: Int, rain: Int, call: Int }

pub fn Score.gloom(self) -> Int { @loose + @rain + @call }

pub fn score(today: Day, seat: Seat) -> Score {
  spec held = today.hand(seat)
  spec all_cards = sets.whole(held)

  // The weight that's charged is what the sets that are shown leave, and no sets leave less.
  claim can_lay(held, all_cards, result.arrangement.sets, today.weather)
  claim result.arrangement.loose == left_over(all_cards, result.arrangement.sets)
  claim result.loose == sets.weight(held, result.arrangement.loose)
  claim every other: List<Picks> {
    if can_lay(held, all_cards, other, today.weather) {
      result.loose <= sets.weight(held, left_over(all_cards, other))
    }
  }

  // It's the same weight that calls go by.
  claim result.loose == sets.loose_weight(held, today.weather)

  claim result.rain
    == (if today.weather is :downpour { 4 } else { 2 }) * today.puddles[Int(seat)].size

  // Nobody pays for another giant's call.
  claim (result.call != 0) == (today.caller == seat)
  claim if today.caller == seat {
    is_beaten = sets.loose_weight(today.hand(seats.after(seat, 1)), today.weather) < result.loose
      or sets.loose_weight(today.hand(seats.after(seat, 2)), today.weather) < result.loose
    result.call == if is_beaten { 10 } else { -5 }
  }

  hand = today.hand(seat)
  arrangement = sets.arrange(hand, today.weather)
  loose = sets.weight(hand, arrangement.loose)
  Score {
    arrangement,
    loose,
    rain: today.weather.per_soaking * today.puddles[Int(seat)].size,
    call: if today.caller == seat { call_score(today, loose) } else { 0 },
  }
}

// In the order of the seats.
pub fn scores(today: Day) -> [Score; 3] {
  claim every seat: Seat { result[Int(seat)] == score(today, seat) }

  [score(today, :you), score(today, :grom), score(today, :hulda)]
}

// A call says that no hand will be lighter, so a tie bears it out. Rain doesn't count here.
fn call_score(today: Day, callers_weight: Int) -> Int {
  is_beaten =
    Seat.all.any(seat => sets.loose_weight(today.hand(seat), today.weather) < callers_weight)
  if is_beaten { wrong_call } else { right_call }
}

// A caller is only penalized if the forecast shows a lighter hand, and is never rewarded then.
pub proof fn the_forecast_bears_out_a_call(today: Day, caller: Seat, rival: Seat) {
  claim if scores(today) returns shown {
    own = shown[Int(caller)]
    if own.call > 0 {
      shown.any(other => other.loose < own.loose)
    } else {
      own.call == 0 or own.loose <= shown[Int(rival)].loose
    }
  }
}

// Rain has no say in whether a call was right, and nor has anything else but the hands and the
// sets that the weather allows.
pub proof fn only_hands_settle_a_call(a: Day, b: Day, seat: Seat) {
  require a.hands == b.hands and a.caller == b.caller and a.weather == b.weather

  claim if score(a, seat) returns one and score(b, seat) returns other { one.call == other.call }
}

// The giants with the least gloom. Equals share the win.
pub fn winners(gloom: [Int; 3]) -> List<Seat> {
  claim every seat: Seat {
    result.has(seat) == every other in gloom { gloom[Int(seat)] <= other }
  }

  least = min(gloom[0], min(gloom[1], gloom[2]))
  Seat.all.filter(seat => gloom[Int(seat)] == least)
}
