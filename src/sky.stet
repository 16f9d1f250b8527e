// The discards, which drift round the table together.
import ./clouds { Cloud, highest }
import ./seats { Seat }

pub data Sky { over: Seat, drifting: List<Cloud> = [] }

// A cloud that is too heavy to thicken comes down as rain instead.
pub fn thickened(cloud: Cloud) -> Cloud? {
  if cloud.height < highest { Cloud { ..cloud, height: cloud.height + 1 } } else { none }
}

// One turn's weather. Returns the clouds that rain, on the seat that the sky has moved to.
pub fn Sky.drift(edit self) -> List<Cloud> {
  claim has_drifted(old @drifting, @drifting)
  claim Int(@over) == (Int(old @over) + 1) % 3
  claim result == (old @drifting).filter(cloud => cloud.height == 14)

  // A cloud either stays up or rains, and never both.
  claim @drifting.size + result.size == old @drifting.size

  rain = @drifting.filter(cloud => thickened(cloud) is none)
  @drifting = @drifting.filter_map(cloud => thickened(cloud))
  @over = seats.downwind(@over)
  rain
}

// Each cloud below 14 is still there, of the same kind and exactly one step higher.
pub spec fn has_drifted(was: [Cloud], now: [Cloud]) -> Bool {
  staying = was.filter(cloud => cloud.height < 14)
  now.size == staying.size and every at in 0..now.size {
    now[at].kind == staying[at].kind and now[at].height == staying[at].height + 1
  }
}

// What this cloud will be after drifting for some turns, or none if it will have rained.
pub fn after(cloud: Cloud, turns: Size) -> Cloud? {
  Cloud { ..cloud, height: try clouds.Height.of(cloud.height + turns) }
}

// Who gets wet if nobody takes this cloud, which is now over `seat`.
pub fn rains_on(cloud: Cloud, seat: Seat) -> Seat { seats.after(seat, highest + 1 - cloud.height) }
