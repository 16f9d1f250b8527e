// A whole game, as a function from the player's lines to the table's replies.
import random
import ./bulletin
import ./clouds
import ./commands
import ./day { Day, Move }
import ./forecast
import ./guide
import ./rivals
import ./screen
import ./seats
import ./secrecy
import ./view

pub type Days = Int where it >= 1, "must be at least 1"

pub type Game {
  seed: u64,
  days: Days,
  number: Days = 1,  // Which day this is.
  today: Day,
  gloom: [Int; 3] = [0, 0, 0],
  pub readonly is_over: Bool = false,
}

pub fn Game.new(seed: u64, days: Days) -> Game { Game { seed, days, today: deal(seed, 1) } }

// A day's cards depend only on the seed and the day's number. The lead passes downwind each day.
fn deal(seed: u64, number: Days) -> Day {
  var rng = random.stream(seed, number), pouch = clouds.full_pouch()
  rng.shuffle(edit pouch)
  Day.deal(pouch, seats.after(:you, (number - 1) % 3))
}

pub fn Game.opening(self) -> List<Text> {
  [guide.welcome()] + @dawn() + screen.table_for(view.of(@today))
}

fn Game.dawn(self) -> List<Text> {
  ["", "=== Day {@number} of {@days}. {screen.does(@today.sky.over, "lead")}. ==="]
}

pub fn Game.respond(edit self, line: Str) -> List<Text> {
  require not @is_over

  seen = view.of(@today)
  command = commands.parse(line, seen.phase)
    else return ["The giants don't follow. Type help for the commands.", screen.question(seen)]

  match command {
    :play(move) => @play(move) catch reason { [screen.refusal(reason), screen.question(seen)] }
    :look => screen.table_for(seen)
    :hint => ["The wind whispers: {commands.line_for(rivals.choose(seen))}", screen.question(seen)]
    :rules => [guide.rules(), screen.question(seen)]
    :help => [commands.help, screen.question(seen)]
    :quit => {
      @is_over = true
      ["You knock out your pipe and go home."]
    }
  }
}

// Makes the player's move, and plays on until they're asked again or the game ends.
fn Game.play(edit self, move: Move) -> List<Text> {
  claim if fails { identical(self, old self) }

  told = @today.history.size
  @today.play(move)
  if @today.phase() is :dropping {
    return [screen.picked_up(@today.hand(:you), move)] + screen.table_for(view.of(@today))
  }

  var lines = screen.story(@today.history[told..]) + rivals_play(edit @today)
  if @today.phase() is :over {
    lines.append(@close_day())
    if @is_over { return lines }
    lines.append(rivals_play(edit @today))
  }

  lines + screen.table_for(view.of(@today))
}

fn rivals_play(edit today: Day) -> List<Text> {
  // Every move that a rival chooses is allowed, so the panic below is never reached.
  claim never panics except ["deep recursion"]
  claim terminates

  told = today.history.size
  while today.phase() is not :over and today.sky.over is not :you {
    decreases 64 - 2 * today.turn - Int(today.has_picked)

    move = rivals.choose(view.of(today))
    prove today.allows(move) by { cases move }
    today.play(move) catch _ { panic("a rival chose a forbidden move") }
  }

  screen.story(today.history[told..])
}

// Scores the day, and then deals the next one or names the winner.
fn Game.close_day(edit self) -> List<Text> {
  scores = forecast.scores(@today)
  for at, score in scores { @gloom[at] += score.gloom() }
  lines = bulletin.forecast_for(@today, scores) + ["", bulletin.standings(@gloom)]
  if @number == @days {
    @is_over = true
    return lines + [bulletin.verdict(@gloom)]
  }

  @number += 1
  @today = deal(@seed, @number)
  lines + @dawn()
}
