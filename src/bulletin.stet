// Words for a day's dawn, for the forecast at its end, and for the end of the game.
import ./day { Day }
import ./forecast { Score }
import ./screen
import ./seats { Seat }
import ./weathers { Weather }

pub fn dawn(number: Int, days: Int, leader: Seat) -> List<Text> {
  ["", "=== Day {number} of {days}. {screen.does(leader, "lead")}. ==="]
}

table outlook(loose: Int) -> Str {
  0       => "glorious, not a stray cloud anywhere"
  1..=3   => "fair, with a wisp or two"
  4..=12  => "bright spells, some cloud"
  13..=25 => "overcast, with drizzle later"
  26..=45 => "squally; bring the sheep in"
  else    => "thunder, hail and a plague of frogs"
}

fn reckoning(score: Score) -> Text {
  var sum = "{score.loose} loose"
  if score.rain > 0 { sum.add(" + {score.rain} rain") }
  if score.call > 0 { sum.add(" + {score.call} for a wrong call") }
  if score.call < 0 { sum.add(" - {-score.call} for a right call") }
  "{sum} = {score.gloom()}"
}

pub fn forecast_for(today: Day, scores: [Score; 3]) -> List<Text> {
  var lines: List<Text> = [
    "",
    if today.caller is none { "Dusk falls. THE FORECAST" } else { "THE FORECAST" },
  ]
  for seat in Seat.all {
    score = scores[Int(seat)]
    lines.push("Over {screen.name(seat)}: {outlook(score.loose)}.")
    lines.append(screen.layout(today.hand(seat), score.arrangement, today.weather))
    lines.push(screen.row("Gloom", reckoning(score)))
  }

  lines
}

pub fn standings(gloom: [Int; 3]) -> Text {
  ranked = Seat.all.sorted_by(seat => gloom[Int(seat)])
  "Total gloom: {ranked.map(seat => "{screen.name(seat)} {gloom[Int(seat)]}").join(", ")}."
}

// The prompt between two days.
pub fn tomorrow(number: Int, weather: Weather) -> List<Text> {
  ["Tomorrow: {weather.with_note()}.", "Type next to begin day {number}."]
}

pub fn verdict(gloom: [Int; 3]) -> Text {
  match forecast.winners(gloom) {
    [:you] => "You win! The valley will speak well of your weather for years."
    [winner] => "{winner.title} wins, and blows a smug smoke ring round the moon."
    [first, second] => "{first.title} and {second.title} share the win, and a pipe."
    else => "All three tie. The valley calls it changeable."
  }
}
