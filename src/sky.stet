// The discards, which drift round the table together.
import ./clouds { Cloud }
import ./seats { Seat }
import ./weathers { Weather }

pub data Sky { over: Seat, drifting: List<Cloud> = [] }

// A cloud that is too heavy to thicken comes down as rain instead.
pub fn thickened(cloud: Cloud, weather: Weather) -> Cloud? {
  if cloud.height < weather.ceiling { Cloud { ..cloud, height: cloud.height + 1 } } else { none }
}

// Moves the sky on by one turn. Returns the clouds that rain, on the seat that it has moved to.
pub fn Sky.drift(edit self, weather: Weather) -> List<Cloud> {
  claim has_drifted(old @drifting, @drifting, weather)
  claim Int(@over) == (Int(old @over) + 1) % 3
  claim result == (old @drifting).filter(cloud => bursts(cloud, weather))

  // A cloud either stays up or rains, and never both.
  claim @drifting.size + result.size == old @drifting.size

  rain = @drifting.filter(cloud => thickened(cloud, weather) is none)
  @drifting = @drifting.filter_map(cloud => thickened(cloud, weather))
  @over = seats.downwind(@over)
  rain
}

// Whether one more step would take this cloud past 14, or past 12 in a downpour.
pub spec fn bursts(cloud: Cloud, weather: Weather) -> Bool {
  cloud.height + 1 > if weather is :downpour { 12 } else { 14 }
}

// Each cloud that doesn't burst is still there, of the same kind and exactly one step higher.
pub spec fn has_drifted(was: [Cloud], now: [Cloud], weather: Weather) -> Bool {
  staying = was.filter(cloud => not bursts(cloud, weather))
  now.size == staying.size and every at in 0..now.size {
    now[at].kind == staying[at].kind and now[at].height == staying[at].height + 1
  }
}

// What this cloud will be after drifting for some turns, or none if it will have rained.
pub fn after(cloud: Cloud, turns: Size, weather: Weather) -> Cloud? {
  if turns >= turns_to_rain(cloud, weather) { return none }
  Cloud { ..cloud, height: cloud.height + turns }
}

// How many turns this cloud lasts if nobody takes it. It rains as the last of them ends.
pub fn turns_to_rain(cloud: Cloud, weather: Weather) -> Size {
  if cloud.height < weather.ceiling { weather.ceiling + 1 - cloud.height } else { 1 }
}

// Who gets wet if nobody takes this cloud, which is now over `seat`.
pub fn rains_on(cloud: Cloud, seat: Seat, weather: Weather) -> Seat {
  seats.after(seat, turns_to_rain(cloud, weather))
}
