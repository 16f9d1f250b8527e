// One day's play, from the deal to the last turn. Every giant moves through `Day.play`.
import ./clouds { Cloud, Kind }
import ./seats { Seat }
import ./sets
import ./sky { Sky, bursts, has_drifted }
import ./weathers { Weather }

pub const hand_size = 9
pub const hours = 10  // Each giant has one turn an hour.
pub const dusk = hours * 3
pub const most_to_call = 3  // The most loose weight with which a giant may call the forecast.

// Without this wait, a lucky deal ends one day in five before the others have had a third turn.
pub const first_hour_to_call = 4

// A turn is two moves: a draw or a take, and then a drop or a call.
pub type Move = draw | take(Cloud) | drop(Cloud) | call(Cloud)
pub type Phase = picking | dropping | over

// What the whole table sees, so a draw doesn't say which cloud was drawn.
pub type Event =
  | drew(Seat)
  | took(Seat, Cloud)
  | dropped(Seat, Cloud)
  | called(Seat)
  | rained(Seat, Cloud)

pub type Refusal =
  | day_is_over
  | must_pick
  | must_drop
  | not_in_sky(Cloud)
  | not_in_hand(Cloud)
  | too_early
  | already_called
  | too_heavy(Int)

pub type Day {
  pub readonly weather: Weather,
  pub readonly hands: [List<Cloud>; 3],
  pub readonly pouch: List<Cloud>,
  pub readonly sky: Sky,  // It hangs over the giant whose turn it is.
  pub readonly puddles: [List<Cloud>; 3] = [[], [], []],  // What has rained on each seat.
  pub readonly has_picked: Bool = false,
  pub readonly turn: Int = 0,
  pub readonly ends_at: Int = dusk,
  pub readonly caller: Seat? = none,
  pub readonly history: List<Event> = [],
}
  claim every at in 0..3 {
    @hands[at].size == hand_size + Int(@has_picked and at == Int(@sky.over))
  }

  // No day has more than 32 turns, and the pouch has a cloud for each of them.
  claim 0 <= @turn <= @ends_at <= dusk + 2
  claim not @has_picked or @turn < @ends_at
  claim @pouch.size + @turn + Int(@has_picked) >= dusk + 2

  // Nobody is soaked by a cloud that could still have thickened.
  claim every puddle in @puddles {
    every cloud in puddle { bursts(cloud, @weather) }
  }

  // Nobody's day is cut short. Each giant has at least four turns, and one of them after a rival's
  // call. The caller doesn't play again. With no call, the day ends at dusk.
  claim if @caller is some(caller) {
    @ends_at >= 12
      and @ends_at - @turn <= 2
      and (Int(@sky.over) + @ends_at - @turn) % 3 == Int(caller)
  } else {
    @ends_at == 30
  }

// Deals from the front of the pouch. Draws come from its back.
pub fn Day.deal(pouch: [Cloud], first: Seat, weather: Weather) -> Day {
  require pouch.size >= 3 * hand_size + dusk + 2

  claim result.hands[0] + result.hands[1] + result.hands[2] + result.pouch == pouch
  claim result.sky.over == first and result.sky.drifting.size == 0
  claim every puddle in result.puddles { puddle.size == 0 }
  claim result.turn == 0 and not result.has_picked and result.caller is none
  claim result.history.size == 0 and result.weather == weather

  Day {
    weather,
    hands: [
      copy pouch[..hand_size],
      copy pouch[hand_size..2 * hand_size],
      copy pouch[2 * hand_size..3 * hand_size],
    ],
    pouch: copy pouch[3 * hand_size..],
    sky: Sky { over: first },
  }
}

pub fn hour_of(turn: Int) -> Int { turn / 3 + 1 }

pub fn Day.hand(self, seat: Seat) -> [Cloud] { @hands[Int(seat)] }

pub fn Day.phase(self) -> Phase {
  claim (result is :over) == (@turn == @ends_at) and (result is :dropping) == @has_picked

  if @has_picked { :dropping } else if @turn < @ends_at { :picking } else { :over }
}

fn Day.refusal(self, move: Move) -> Refusal? {
  hand = @hand(@sky.over)
  match (@phase(), move) {
    (:over, _) => :day_is_over
    (:picking, :draw) => none
    (:picking, :take(cloud)) => if @sky.drifting.has(cloud) { none } else { :not_in_sky(cloud) }
    (:picking, :drop(_) | :call(_)) => :must_pick
    (:dropping, :draw | :take(_)) => :must_drop
    (:dropping, :drop(cloud) | :call(cloud)) if not hand.has(cloud) => :not_in_hand(cloud)
    (:dropping, :drop(_)) => none
    (:dropping, :call(cloud)) => {
      if hour_of(@turn) < first_hour_to_call { return :too_early }
      if @caller is not none { return :already_called }
      weight = sets.loose_weight(clouds.without(hand, cloud), @weather)
      if weight <= most_to_call { none } else { :too_heavy(weight) }
    }
  }
}

// The moves that the rules allow. They're the same for all three giants.
pub spec fn Day.allows(self, move: Move) -> Bool {
  held = @hands[Int(@sky.over)]
  @turn < @ends_at and match move {
    :draw => not @has_picked
    :take(cloud) => not @has_picked and @sky.drifting.has(cloud)
    :drop(cloud) => @has_picked and held.has(cloud)

    // The first three hours are nine turns.
    :call(cloud) => @has_picked
      and held.has(cloud)
      and @turn >= 9
      and @caller is none
      and sets.loose_weight(clouds.without(held, cloud), @weather) <= 3
  }
}

// Makes a move for the giant whose turn it is.
pub fn Day.play(edit self, move: Move) {
  claim if fails { identical(self, old self) }

  claim succeeds == (old self).allows(move)

  // A day has one weather from start to end.
  claim @weather == old @weather

  // A giant is never stuck.
  claim if (old self).phase() is :picking and move is :draw { succeeds }
  claim if (old self).phase() is :dropping and move is :drop(cloud) {
    succeeds == (old self).hand(old @sky.over).has(cloud)
  }

  // Each move is half a turn nearer to the day's end.
  claim if succeeds {
    2 * @turn + Int(@has_picked) == old (2 * @turn + Int(@has_picked)) + 1
  }

  // The sky moves once in a turn, at its end. Until then it only loses the cloud that is taken.
  claim if succeeds {
    match move {
      :draw => @sky == old @sky
      :take(cloud) =>
        @sky.over == old @sky.over and is_permutation(@sky.drifting + [cloud], old @sky.drifting)
      :drop(cloud) | :call(cloud) => Int(@sky.over) == (Int(old @sky.over) + 1) % 3
        and has_drifted(old @sky.drifting + [cloud], @sky.drifting, @weather)
    }
  }

  // A move changes only the mover's hand, and only by the cloud that's picked up or dropped.
  spec mover = old @sky.over
  claim every seat: Seat {
    if seat != mover { @hand(seat) == (old self).hand(seat) }
  }

  claim if succeeds {
    match move {
      :draw => @hand(mover) == (old self).hand(mover) + (old @pouch)[@pouch.size..]
        and @pouch == (old @pouch)[..old @pouch.size - 1]
      :take(cloud) => @hand(mover) == (old self).hand(mover) + [cloud] and @pouch == old @pouch
      :drop(cloud) | :call(cloud) =>
        is_permutation(@hand(mover) + [cloud], (old self).hand(mover)) and @pouch == old @pouch
    }
  }

  // As a turn ends, each cloud that bursts, even one just dropped, rains on the giant who plays
  // next.
  claim every seat: Seat {
    before = old @puddles[Int(seat)]
    if succeeds and move is :drop(cloud) | :call(cloud) and seat == @sky.over {
      @puddles[Int(seat)] == before + bursting(old @sky.drifting + [cloud], @weather)
    } else {
      @puddles[Int(seat)] == before
    }
  }

  // Only a call moves the day's end, and it leaves one turn for each rival.
  claim if succeeds and move is :call(_) {
    @caller == mover and @ends_at == @turn + 2
  } else {
    @caller == old @caller and @ends_at == old @ends_at
  }

  // The table is told just what happened, and nothing of a draw but who made it.
  claim if succeeds {
    rain = @puddles[Int(@sky.over)][(old @puddles)[Int(@sky.over)].size..]
    @history == old @history + told_of(mover, move) + rain.map(one => Event.rained(@sky.over, one))
  }

  claim @cloud_count() == (old self).cloud_count()

  if @refusal(move) is some(reason) { fail reason }
  seat = @sky.over
  match move {
    :draw => {
      cloud = @pouch.pop() else panic("the pouch outlasts the day")
      @hands[Int(seat)].push(cloud)
      @history.push(:drew(seat))
      @has_picked = true
    }
    :take(cloud) => {
      @sky.drifting = clouds.without(@sky.drifting, cloud)
      @hands[Int(seat)].push(cloud)
      @history.push(:took(seat, cloud))
      @has_picked = true
    }
    :drop(cloud) => @end_turn(cloud, is_call: false)
    :call(cloud) => @end_turn(cloud, is_call: true)
  }
}

fn Day.end_turn(edit self, cloud: Cloud, is_call: Bool) {
  proved require @has_picked and @hand(@sky.over).has(cloud)
  proved require not is_call or (@caller is none and @turn >= 9)

  seat = @sky.over
  @hands[Int(seat)] = clouds.without(@hands[Int(seat)], cloud)
  @sky.drifting.push(cloud)
  @history.push(:dropped(seat, cloud))
  @has_picked = false
  @turn += 1
  if is_call {
    @caller = seat
    @ends_at = @turn + 2  // Each rival has one last turn, even if that's after dusk.
    @history.push(:called(seat))
  }

  rain = @sky.drift(@weather)
  @puddles[Int(@sky.over)].extend(rain)
  for fallen in rain { @history.push(:rained(@sky.over, fallen)) }
}

spec fn told_of(seat: Seat, move: Move) -> [Event] {
  match move {
    :draw => [:drew(seat)]
    :take(cloud) => [:took(seat, cloud)]
    :drop(cloud) => [:dropped(seat, cloud)]
    :call(cloud) => [:dropped(seat, cloud), :called(seat)]
  }
}

spec fn bursting(aloft: [Cloud], weather: Weather) -> [Cloud] {
  aloft.filter(cloud => bursts(cloud, weather))
}

pub spec fn Day.cloud_count(self) -> Int {
  held = @hands[0].size + @hands[1].size + @hands[2].size
  fallen = @puddles[0].size + @puddles[1].size + @puddles[2].size
  @pouch.size + held + @sky.drifting.size + fallen
}
