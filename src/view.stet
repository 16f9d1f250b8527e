// What one giant can see from their seat. The rivals and the prompts are given nothing else.
import ./clouds { Cloud }
import ./day { Day, Event, Phase }
import ./seats { Seat }
import ./sky
import ./weathers { Weather }

pub data View {
  weather: Weather,
  seat: Seat,
  hand: List<Cloud>,
  sky: List<Cloud>,
  phase: Phase,
  turn: Int,
  turns_after: Int,  // How many turns follow this one, unless somebody calls.
  caller: Seat?,
  history: List<Event>,
}

// The view of the giant whose turn it is.
pub fn of(today: Day) -> View {
  View {
    weather: today.weather,
    seat: today.sky.over,
    hand: today.hand(today.sky.over),
    sky: today.sky.drifting,
    phase: today.phase(),
    turn: today.turn,
    turns_after: today.ends_at - today.turn - 1,
    caller: today.caller,
    history: today.history,
  }
}

pub fn View.is_last_turn(self) -> Bool { @turns_after < 3 }

pub fn View.are_calls_open(self) -> Bool {
  @caller is none and day.hour_of(@turn) >= day.first_hour_to_call
}

// What this giant would see next, if they took this cloud from the sky.
pub fn View.if_taking(self, cloud: Cloud) -> View {
  View {
    ..self,
    hand: @hand + [cloud],
    sky: clouds.without(@sky, cloud),
    phase: :dropping,
    history: @history + [:took(@seat, cloud)],
  }
}

// The view to judge a call's cloud by. A call leaves each rival one turn, which brings the day's
// end nearer or, in the last hour, may put it off.
pub fn View.if_calling(self) -> View { View { ..self, turns_after: 2, caller: @seat } }

// What a cloud dropped now will be when it's offered this many turns later, if it ever is.
pub fn View.on_arrival(self, cloud: Cloud, steps: Size) -> Cloud? {
  if steps <= @turns_after { sky.after(cloud, steps, @weather) } else { none }
}

// Who this cloud will soak if it's left to drift, unless the day ends first.
pub fn View.rain_target(self, cloud: Cloud) -> Seat? {
  if sky.turns_to_rain(cloud, @weather) - 1 > @turns_after { return none }
  sky.rains_on(cloud, @seat, @weather)
}
