import ./clouds { Cloud }
import ./day { Day }
import ./seats { Seat }
import ./weathers { Weather }

pub fn cloud(name: Str) -> Cloud { clouds.parse(name) else panic("not a cloud's name") }

// Reads a list such as "F7 A2".
pub fn cards(names: Str) -> List<Cloud> { names.words().map(name => cloud(name)) }

pub fn names_of(list: [Cloud]) -> Text { list.map(one => "{one}").join(" ") }

// One cloud short of two sets: a fourth fleece leaves just A1 unmatched.
pub const nearly = "B5 C6 H7 M8 F3 F10 F12 A1 V11"

// No four of these make a set.
pub const scattered = "A1 A2 B4 B5 C7 C8 H10 H11 M11"

// A day with these hands, in which every draw is the same cloud.
pub fn staged(
  yours: Str,
  groms: Str,
  huldas: Str,
  draws: Str,
  leader: Seat = :you,
  weather: Weather = :calm,
) -> Day {
  Day.deal(cards("{yours} {groms} {huldas}") + List.filled(40, cloud(draws)), leader, weather)
}

// Draws, and drops what was drawn.
pub fn pass(edit today: Day) {
  drawn = today.pouch[today.pouch.size - 1]
  today.play(:draw)
  today.play(:drop(drawn))
}

// The same as `staged`, after three hours in which everyone passes, so that calls are open.
pub fn at_hour_four(
  yours: Str,
  groms: Str,
  huldas: Str,
  draws: Str,
  weather: Weather = :calm,
) -> Day {
  var today = staged(yours, groms, huldas, draws, weather: weather)
  for _ in 0..9 { pass(edit today) }
  today
}
