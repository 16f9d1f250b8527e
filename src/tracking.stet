// What an attentive giant can work out about another's hand, from the moves that all can see.
import ./clouds { Cloud, Kind }
import ./day { Event }
import ./seats { Seat }
import ./weathers { Weather }

pub data Tells {
  held: List<Cloud> = [],    // Taken from the sky, and not dropped since.
  spurned: List<Kind> = [],  // Dropped, and not taken since.
}

pub fn tells_of(history: [Event], seat: Seat) -> Tells {
  claim every cloud in result.held { history.has(:took(seat, cloud)) }

  var tells = Tells {}
  for event in history {
    if event is :took(who, cloud) and who == seat {
      tells.held.push(cloud)
      tells.spurned.retain(kind => kind != cloud.kind)
    } else if event is :dropped(who, cloud) and who == seat {
      if tells.held.has(cloud) { tells.held = clouds.without(tells.held, cloud) }
      _ = tells.spurned.push_unique(cloud.kind)
    }
  }

  tells
}

// How likely a cloud is to suit the front that a giant took another for, by the gap between them.
table front_appeal(gap: Int, weather: Weather) -> Int {
  _ | :fog  => 0
  1 | _     => 3
  2 | _     => 2
  3 | _     => 1
  4 | :gale => 1
  _ | _     => 0
}

const bank_appeal = 4

// How much this giant seems to want a cloud, where 0 means that nothing suggests it.
pub fn Tells.appetite(self, offered: Cloud, weather: Weather) -> Int {
  of_its_kind = if @spurned.has(offered.kind) {
    0
  } else {
    @held.count(held => held.kind == offered.kind)
  }

  for_a_front = if @held.any(held => held.height == offered.height) {
    0
  } else {
    @held.sum(held => front_appeal((held.height - offered.height).abs(), weather))
  }

  of_its_kind * bank_appeal + for_a_front
}
