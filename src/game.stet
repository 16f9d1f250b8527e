// A whole game, as a function from the player's lines to the table's replies.
part game_secrecy

import random
import ./bulletin
import ./clouds
import ./commands
import ./day { Day, Move }
import ./forecast { Score }
import ./guide
import ./rivals
import ./screen
import ./seats { Seat }
import ./undo { Slip }
import ./view
import ./weathers { Choice, Weather }

pub type Days = Int where it >= 1, "must be at least 1"

pub type Game {
  seed: u64,
  days: Days,
  choice: Choice?,
  number: Days = 1,  // Which day this is.
  today: Day,
  slip: Slip? = none,
  gloom: [Int; 3] = [0, 0, 0],
  has_quit: Bool = false,
}
  // The table shows the hand of whoever is to play, so the game only ever waits on your turn, or
  // after a forecast.
  claim @today.phase() is :over or @today.sky.over is :you
  claim @number <= @days
  claim @today.weather == weathers.on_day(@number, @seed, @choice)

  // A scored day is final, and an undo can only lead to a turn of yours, in today's weather.
  claim if @slip is some(slip) {
    @today.phase() is not :over
      and slip.earlier.phase() is not :over
      and slip.earlier.sky.over is :you
      and slip.earlier.weather == @today.weather
  }

  // No undo takes back a call, whoever made it.
  claim if @slip is some(slip) { slip.earlier.caller == @today.caller }

pub fn Game.new(seed: u64, days: Days, choice: Choice? = none) -> Game {
  claim never panics
  claim result.slip is none

  Game { seed, days, choice, today: deal(seed, 1, weathers.on_day(1, seed, choice)) }
}

pub fn Game.is_over(self) -> Bool { @has_quit or (@number == @days and @today.phase() is :over) }

// A day's cards depend only on the seed and the day's number.
fn deal(seed: u64, number: Days, weather: Weather) -> Day {
  // The shuffle loses no cloud, and makes none up.
  claim is_permutation(
    result.hands[0] + result.hands[1] + result.hands[2] + result.pouch,
    clouds.full_pouch(),
  )
  claim Int(result.sky.over) == (number - 1) % 3 and result.turn == 0 and not result.has_picked
  claim result.weather == weather

  var rng = random.stream(seed, number), pouch = clouds.full_pouch()
  rng.shuffle(edit pouch)
  Day.deal(pouch, leader(number), weather)
}

pub proof fn weather_never_changes_the_deal(seed: u64, number: Days, a: Weather, b: Weather) {
  claim if deal(seed, number, a) returns one and deal(seed, number, b) returns other {
    one.hands == other.hands and one.pouch == other.pouch
  }
}

// The lead passes downwind each day.
fn leader(number: Days) -> Seat { seats.after(:you, (number - 1) % 3) }

pub fn Game.opening(self) -> List<Text> uses nothing {
  require not @is_over() and @today.phase() is not :over

  claim never panics except ["deep recursion"]

  [guide.welcome()]
    + bulletin.dawn(@number, @days, leader(@number))
    + screen.table_for(view.of(@today))
}

pub fn Game.respond(edit self, line: Str) -> List<Text> uses nothing {
  require not @is_over()

  claim terminates
  claim never panics except ["deep recursion", add_gloom]

  // Your move is the one that you typed, and a rival's is the one that it chooses from its own
  // view.
  spec typed = commands.parse(line, (old @today).phase())
  claim before Day.play(today, move) {
    if today.sky.over is :you {
      typed == :play(move)
    } else {
      today.phase() is not :over and move == rivals.choose(view.of(today))
    }
  }

  // A move is either made or refused by the rules, and nothing is added to the words for that.
  spec was_between_days = (old @today).phase() is :over
  claim if typed is some(:play(_)) and not was_between_days {
    Game.answer_move returned _ or Day.play failed _
  }

  claim every Game.answer_move(_, _) returned lines { result == lines }
  claim every Day.play(_, _) failed reason {
    result == [screen.refusal(reason), screen.question(view.of(old @today))]
  }

  // A line that is refused, or is only a question, costs you nothing.
  claim match typed {
    some(:play(move)) => (old @today).allows(move) or identical(self, old self)
    some(:next) => was_between_days and @number == old @number + 1
    some(:undo) => old @slip is not none or identical(self, old self)
    some(:quit) => @is_over()
    else => identical(self, old self)
  }

  // An undo puts the whole day back, which is all that the rivals go by, and touches nothing else.
  // It leaves no move to take back. Its reply is made from the move and your view before it.
  claim if typed is some(:undo) and old @slip is some(slip) {
    identical(self, Game { ..old self, today: slip.earlier, slip: none })
      and result == [screen.taken_back(slip.move)] + screen.table_for(view.of(slip.earlier))
  }

  // Only `next` changes the weather, and then to the one that was announced.
  claim @today.weather
    == if typed is some(:next) { (old self).tomorrows_weather() } else { old @today.weather }
  claim if typed is some(:next) { Game.begin_day returned _ }
  claim every Game.begin_day(_) returned lines { result == lines }

  command = commands.parse(line, @today.phase())
  if command is some(:quit) {
    @has_quit = true
    return [screen.farewell]
  }

  if @today.phase() is :over {
    return match command {
      some(:next) => @begin_day()
      some(:rules) => [guide.rules()] + @announcement()
      some(:help) => [commands.help] + @announcement()
      else => @announcement()
    }
  }

  seen = view.of(@today)
  match command {
    some(:play(move)) => @answer_move(move) catch reason {
      [screen.refusal(reason), screen.question(seen)]
    }
    some(:undo) => @undo()
    some(:look) => screen.table_for(seen)
    some(:hint) => [screen.hint(rivals.choose(seen)), screen.question(seen)]
    some(:rules) => [guide.rules(), screen.question(seen)]
    some(:help) => [commands.help, screen.question(seen)]
    else => [screen.not_understood, screen.question(seen)]
  }
}

fn Game.tomorrows_weather(self) -> Weather {
  require @number < @days

  weathers.on_day(@number + 1, @seed, @choice)
}

fn Game.announcement(self) -> List<Text> {
  require @number < @days

  // It names the weather that a Game's own claim will hold the next day to.
  claim result == bulletin.tomorrow(@number + 1, weathers.on_day(@number + 1, @seed, @choice))

  bulletin.tomorrow(@number + 1, @tomorrows_weather())
}

// Deals the next day, and plays up to your first turn.
fn Game.begin_day(edit self) -> List<Text> {
  proved require not @is_over() and @today.phase() is :over

  // No day is skipped, and it has the weather that was announced.
  claim @number == old @number + 1 and @today.weather == (old self).tomorrows_weather()
  claim identical(self, Game { ..old self, number: @number, today: @today })
  claim @today.phase() is not :over

  // What you're told is made from your view alone.
  claim result
    == bulletin.dawn(@number, @days, leader(@number))
      + screen.story(view.of(@today).history)
      + screen.table_for(view.of(@today))

  var today = deal(@seed, @number + 1, @tomorrows_weather())
  rivals_play(edit today)
  @number += 1
  @today = today
  bulletin.dawn(@number, @days, leader(@number))
    + screen.story(@today.history)
    + screen.table_for(view.of(@today))
}

// Makes your move, and tells you what came of it.
fn Game.answer_move(edit self, move: Move) -> List<Text> {
  proved require not @is_over() and @today.phase() is not :over

  claim succeeds == (old @today).allows(move)
  claim if fails { identical(self, old self) }

  // No move begins a day, and the totals only change as one closes.
  claim identical(self, Game { ..old self, today: @today, slip: @slip, gloom: @gloom })
  claim if @today.phase() is not :over { @gloom == old @gloom }

  // Telling you of a move doesn't change whether you can take it back.
  claim if succeeds { identical(@slip, undo.slip_after(move, old @today, @today)) }

  // What you're told is made from your view alone. Only a forecast shows more, of a finished day.
  claim if succeeds {
    seen = view.of(@today)
    story = screen.story(seen.history[old @today.history.size..])
    match seen.phase {
      :dropping => result == [screen.picked_up(seen.hand, move)] + screen.table_for(seen)
      :picking => result == story + screen.table_for(seen)
      :over => last Game.close_day(ended) returned closing
        and ended.today == @today
        and result == story + closing
    }
  }

  told = @today.history.size
  @play(move)
  if @today.phase() is :dropping {
    return [screen.picked_up(@today.hand(:you), move)] + screen.table_for(view.of(@today))
  }

  story = screen.story(@today.history[told..])
  story + if @today.phase() is :over { @close_day() } else { screen.table_for(view.of(@today)) }
}

// Makes your move, and plays on until you're asked again or the day ends.
fn Game.play(edit self, move: Move) {
  proved require @today.phase() is not :over

  claim succeeds == (old @today).allows(move)
  claim if fails { identical(self, old self) }
  claim identical(self, Game { ..old self, today: @today, slip: @slip })

  // What can now be taken back goes by undo's rule. A take always can, and no undo hides a cloud.
  claim if succeeds { identical(@slip, undo.slip_after(move, old @today, @today)) }
  claim if succeeds and move is :take(_) { @slip is not none }
  claim if succeeds and @slip is not none { undo.hides_nothing(move, old @today, @today) }

  earlier = @today
  @today.play(move)
  rivals_play(edit @today)
  @slip = undo.slip_after(move, earlier, @today)
}

// Adds the day's scores to the totals, and reads out the forecast, which shows every hand.
fn Game.close_day(edit self) -> List<Text> {
  proved require not @has_quit and @today.phase() is :over

  claim identical(self, Game { ..old self, gloom: @gloom })
  claim every seat: Seat {
    if forecast.score(@today, seat) returns score {
      @gloom[Int(seat)] == (old @gloom)[Int(seat)] + score.loose + score.rain + score.call
    }
  }

  // The game ends with its last day. After any other, tomorrow's weather is announced.
  claim @is_over() == (@number == @days)
  claim if @is_over() {
    result.last() == bulletin.verdict(@gloom)
  } else {
    result.last_items(2) == @announcement()
  }

  scores = forecast.scores(@today)
  for at, score in scores { @gloom[at] = add_gloom(@gloom[at], score) }
  bulletin.forecast_for(@today, scores)
    + ["", bulletin.standings(@gloom)]
    + if @is_over() { [bulletin.verdict(@gloom)] } else { @announcement() }
}

fn Game.undo(edit self) -> List<Text> {
  proved require not @is_over() and @today.phase() is not :over

  slip = @slip.take() else return [screen.nothing_to_take_back, screen.question(view.of(@today))]

  @today = slip.earlier
  [screen.taken_back(slip.move)] + screen.table_for(view.of(@today))
}

fn rivals_play(edit today: Day) {
  // Every move that a rival chooses is allowed, so the panic below is never reached.
  claim Day.play never failed
  claim never panics except ["deep recursion"]
  claim terminates

  // They play up to your turn, and never play it for you.
  claim today.phase() is :over or today.sky.over is :you
  claim today.turn <= old today.turn + 2 and today.hand(:you) == (old today).hand(:you)
  claim today.history.size >= old today.history.size and today.weather == old today.weather
  claim if old today.sky.over is :you { identical(today, old today) }

  spec your_turn = today.turn + (3 - Int(today.sky.over)) % 3
  while today.phase() is not :over and today.sky.over is not :you {
    invariant today.turn + (3 - Int(today.sky.over)) % 3 == your_turn
    invariant today.hand(:you) == (old today).hand(:you)
    decreases 64 - 2 * today.turn - Int(today.has_picked)

    move = rivals.choose(view.of(today))
    prove today.allows(move) by { cases move }
    today.play(move) catch _ { panic("a rival chose a forbidden move") }
  }
}

// A game has no limit on its days, so this could overflow, after some 10^16 of them.
fn add_gloom(total: Int, score: Score) -> Int { total + score.gloom() }
