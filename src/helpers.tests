import ./clouds { Cloud }
import ./day { Day }
import ./seats { Seat }
import ./weathers { Weather }

pub fn cloud(name: Str) -> Cloud { clouds.parse(name) else panic("not a cloud's name") }

// Reads a list such as "F7 A2".
pub fn cards(names: Str) -> List<Cloud> { names.words().map(name => cloud(name)) }

pub fn names_of(list: [Cloud]) -> Text { list.map(one => "{one}").join(" ") }

// One cloud short of two sets: a fourth fleece leaves just A1 loose.
pub const nearly = "B5 C6 H7 M8 F3 F10 F12 A1 V11"

// No four of these make a set.
pub const scattered = "A1 A2 B4 B5 C7 C8 H10 H11 M11"

// A day with these hands, in which every draw is the same cloud.
pub fn staged(
  yours: Str,
  groms: Str,
  huldas: Str,
  draws: Str,
  leader: Seat = :you,
  weather: Weather = :calm,
) -> Day {
  Day.deal(cards("{yours} {groms} {huldas}") + List.filled(40, cloud(draws)), leader, weather)
}

// Draws, and drops what was drawn.
pub fn pass(edit today: Day) {
  drawn = today.pouch[today.pouch.size - 1]
  today.play(:draw)
  today.play(:drop(drawn))
}

// Draws and calls with this cloud. Both rivals then pass, which ends the day.
pub fn call_and_finish(edit today: Day, name: Str) {
  today.play(:draw)
  today.play(:call(cloud(name)))
  pass(edit today)
  pass(edit today)
}

// The same as `staged`, after three hours in which everyone passes, so that calls are open.
pub fn at_hour_four(
  yours: Str,
  groms: Str,
  huldas: Str,
  draws: Str,
  weather: Weather = :calm,
) -> Day {
  var today = staged(yours, groms, huldas, draws, weather: weather)
  for _ in 0..9 { pass(edit today) }
  today
}

// What became of a dropped cloud: who played each later turn, what they were offered, and who was
// soaked.
pub data Fate { players: List<Seat>, offers: List<Cloud?>, soaked: Seat? }

pub fn Fate.offer_after(self, steps: Int) -> Cloud? {
  if steps <= @offers.size { @offers[steps - 1] } else { none }
}

// Everyone passes until the day ends. The curl has just been dropped, and is the day's only one.
pub fn follow_curl(take today: Day, curl: Cloud) -> Fate {
  var players = List<Seat>(), offers = List<Cloud?>()
  while today.phase() is not :over {
    players.push(today.sky.over)
    offers.push(today.sky.drifting.first_where(one => one.kind is :curl))
    pass(edit today)
  }

  height = if today.weather is :downpour { max(12, curl.height) } else { 14 }
  soaked = Seat.all.first_where(seat => today.puddles[Int(seat)].has(Cloud { ..curl, height }))
  Fate { players, offers, soaked }
}
