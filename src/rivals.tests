import random
import ./day { Day, Event }
import ./forecast
import ./helpers { at_hour_four, cards, cloud, nearly, pass, scattered, staged }
import ./seats { Seat }
import ./weathers { Weather }

fn next_move(today: Day) -> Move { choose(view.of(today)) }

// The turns of a day that these tests look at. The last five are last turns.
table Stage         | turn: Int | turns_after: Int | is_called: Bool {
  start_of_day      | 0         | 29               | false
  middle_of_hour_4  | 10        | 19               | false
  end_of_hour_9     | 26        | 3                | false
  start_of_hour_10  | 27        | 2                | false
  middle_of_hour_10 | 28        | 1                | false
  end_of_hour_10    | 29        | 0                | false
  first_after_call  | 10        | 1                | true
  second_after_call | 11        | 0                | true
}

// With ten clouds in the hand, the giant is to drop one, and otherwise to pick one up.
fn view_at(
  stage: Stage,
  seat: Seat,
  hand: [Cloud],
  aloft: [Cloud] = [],
  history: [Event] = [],
  weather: Weather = :calm,
) -> View {
  View {
    weather,
    seat,
    hand,
    sky: aloft,
    phase: if hand.size == 10 { :dropping } else { :picking },
    turn: stage.turn,
    turns_after: stage.turns_after,
    caller: if stage.is_called { seats.after(seat, stage.turns_after + 1) } else { none },
    history,
  }
}

fn choice_at(
  stage: Stage,
  seat: Seat,
  hand: Str,
  aloft: Str = "",
  history: [Event] = [],
  weather: Weather = :calm,
) -> Move {
  choose(view_at(stage, seat, cards(hand), cards(aloft), history, weather))
}

const two_banks = "B1 B1 B1 B1 C14 C14 C14 C14"

test "a rival takes the cloud that finishes a set, and calls" {
  var today = at_hour_four(scattered, nearly, scattered, draws: "F1")
  pass(edit today)

  // Any of the fleeces aloft would do, and F9 is the one that's due to soak Grom.
  expect next_move(today) == :take(cloud("F9"))
  today.play(next_move(today))

  // F9 F10 V11 F12 is now a front, so this leaves only A1.
  expect next_move(today) == :call(cloud("F3"))
}

test "a rival leaves a useless cloud, and drops its heaviest stray" {
  var today = staged(scattered, "B1 C2 H3 M4 F1 F2 F3 A8 V12", scattered, draws: "S7")
  today.play(:draw)
  today.play(:drop(cloud("M11")))
  expect next_move(today) == :draw
  today.play(:draw)
  expect next_move(today) == :drop(cloud("V12"))
}

// Both sets are made, and one of the two strays has to go.
fn choice_between(strays: Str, seat: Seat, history: [Event], weather: Weather = :calm) -> Move {
  choice_at(:middle_of_hour_4, seat, "{two_banks} {strays}", "", history, weather)
}

test "a rival holds back the kind that you collect" {
  seat = each(Seat.grom, :hulda)
  expect choice_between("F7 V6", seat, []) == :drop(cloud("F7"))
  expect choice_between("F7 V6", seat, [:took(:you, cloud("F1"))]) == :drop(cloud("V6"))
}

test "in fog, a rival defends against your bank, and not against a front" {
  // From Hulda, V6 would come as a 7, next to your 6, and F5 as the 6 that you have already.
  took: List<Event> = [:took(:you, cloud("A6"))]
  expect choice_between("V6 F5", :hulda, took) == :drop(cloud("F5"))
  expect choice_between("V6 F5", :hulda, took, :fog) == :drop(cloud("V6"))
  expect choice_between("A6 F5", :hulda, took, :fog) == :drop(cloud("F5"))
}

// Any giant's choice on the first turn of a day.
fn early_choice(hand: Str, aloft: Str, weather: Weather) -> Move {
  choice_at(:start_of_day, each(Seat.all), hand, aloft, weather: weather)
}

test "in fog, a giant takes a cloud for a bank, and not for a front" {
  hand = "A9 B10 C11 F1 F2 F5 H1 M2 S5"
  expect early_choice(hand, "V8", :calm) == :take(cloud("V8"))
  expect early_choice(hand, "V8", :fog) == :draw
  expect early_choice(hand, "V8 F3", :fog) == :take(cloud("F3"))
}

test "in a gale, a giant takes the fifth cloud of a set" {
  expect early_choice("F3 F6 F9 F12 A1 B1 C1 H2 M2", "F11", :gale) == :take(cloud("F11"))
  expect early_choice("A8 B9 C10 F11 V1 S1 C1 H2 M2", "H12", :gale) == :take(cloud("H12"))
}

test "in a gale, a giant doesn't collect a second set, since nine clouds have no room for it" {
  bank = "F1 F1 F2 F2 F2"
  expect early_choice("{bank} V7 V9 V11 A4", "V8", :calm) == :take(cloud("V8"))
  expect early_choice("{bank} V7 V9 V11 A4", "V11", :gale) == :draw
  expect early_choice("{bank} V7 V8 V9 V11 A4", "", :calm) == :drop(cloud("A4"))
  expect early_choice("{bank} V7 V8 V9 V11 A4", "", :gale) == :drop(cloud("V11"))
}

test "a rival judges a cloud by the height at which it will reach you" {
  took: List<Event> = [:took(:you, cloud("A9"))]

  // From Hulda, V7 would come as an 8, next to your 9, and F8 as a 9, which you have already.
  expect choice_between("F8 V7", :hulda, took) == :drop(cloud("F8"))

  // From Grom, V7 would be the 9, and F8 a 10.
  expect choice_between("F8 V7", :grom, took) == :drop(cloud("V7"))
}

test "Grom calls with 3, where Hulda waits for 1" {
  expect choice_between("F3 V7", :grom, []) == :call(cloud("V7"))
  expect choice_between("F3 V7", :hulda, []) == :drop(cloud("V7"))
  expect choice_between("F1 V7", :hulda, []) == :call(cloud("V7"))
}

test "a rival would rather soak another giant than itself" {
  expect choice_between("F12 V11", each(Seat.grom, :hulda), []) == :drop(cloud("V11"))
}

test "in a downpour, a giant keeps a 10 or a 7, which would come back to soak them" {
  seat = each(Seat.all)
  expect choice_between("F10 V9", seat, []) == :drop(cloud("F10"))
  expect choice_between("F10 V9", seat, [], :downpour) == :drop(cloud("V9"))
  expect choice_between("F7 V6", seat, [], :downpour) == :drop(cloud("V6"))
}

test "in a downpour, a giant keeps 3 more to dodge a soaking, but not 5" {
  seat = each(Seat.all)
  expect choice_between("F7 V4", seat, [], :downpour) == :drop(cloud("V4"))
  expect choice_between("F10 V5", seat, [], :downpour) == :drop(cloud("F10"))
}

test "Grom will pay 1.5 to soak a rival, and 3 in a downpour" {
  seen = view_at(:start_of_day, :grom, cards(nearly))
  expect cost_aloft(seen, cloud("V11")).total() == -15
  expect cost_aloft(View { ..seen, weather: :downpour }, cloud("V11")).total() == -30
}

test "a rival doesn't call with the cloud that soaks it, when another does as well" {
  // Without V12, F7 or M1, nothing is loose.
  hand = "V12 F7 B8 H9 V10 B11 M1 F2 F3"
  var today = at_hour_four(scattered, hand, scattered, draws: "F4")
  pass(edit today)
  today.play(:draw)
  today.play(next_move(today))
  for _ in 0..2 { pass(edit today) }
  expect today.caller == :grom and not today.history.has(:rained(:grom, cloud("V14")))
}

test "a rival holds back the kind that you collect when it calls, too" {
  expect choice_between("F1 V1", :hulda, [:took(:you, cloud("F9"))]) == :call(cloud("V1"))
}

// A cloud no higher than this reaches both rivals.
type Puff = Int where 1 <= it <= clouds.highest_puff

test "of two equal strays, a rival keeps the kind that's collected, whether it drops or calls" (
  taken: clouds.Height,
  heavy: Puff,
) {
  seat = each(Seat.grom, :hulda)
  took: List<Event> = [:took(seats.after(seat, each(1, 2)), cloud("F{taken}"))]
  height = each(1, 3, heavy)
  move = choice_between(each("F{height} V{height}", "V{height} F{height}"), seat, took)
  expect move is :drop(let_go) | :call(let_go) and let_go.kind is :veil
}

test "a rival with a cloud to spare in each set never has its call rain on it" (
  heights: [clouds.Height; 9],
  twelve_at: u8,
) {
  // Two banks of five, so any cloud can go. Only a 12 would burst over the caller.
  var hand = List.filled_by(9, at => Cloud {
    kind: if at < 5 { :billow } else { :curl },
    height: heights[at],
  })

  hand.insert(twelve_at % 10, cloud("C12"))
  stage = each(Stage.middle_of_hour_4, :middle_of_hour_10, :end_of_hour_10)
  move = choose(view_at(stage, each(Seat.grom, :hulda), hand))
  expect move is :call(let_go) and (let_go.height != 12 or heights.all(height => height == 12))
}

test "the threat of a soaking tips a rival into taking a cloud" {
  // Either cloud would complete a bank, and save as much as the other. Only the 12 is due on Grom.
  hand = "B1 B1 B1 B1 B1 C2 C5 C8 V8"
  expect choice_at(:middle_of_hour_4, :grom, hand, "C11 C12") == :take(cloud("C12"))
}

test "a giant who passes over a cloud still takes the next best" {
  // V12 is due to soak this giant as the day ends. Being spared that looks better than trading V1
  // for B5, but V12 wouldn't be kept.
  hand = "{two_banks} V1"
  seat = each(Seat.all)
  expect choice_at(:start_of_hour_10, seat, hand, "V12") == :draw
  expect choice_at(:start_of_hour_10, seat, hand, each("V12 B5", "B5 V12")) == :take(cloud("B5"))
}

test "a giant doesn't take a cloud only to let its equal go" {
  hand = "B1 B1 B1 B1 C12 C12 C12 C12 C12"
  expect choice_at(:start_of_hour_10, each(Seat.all), hand, "C12") == :draw
}

test "on its last turn, a rival takes a cloud that clears even a light hand" {
  hand = "B1 B1 B1 B1 C8 C11 C13 C14 V4"
  expect choice_at(:second_after_call, :hulda, hand, "C7") == :take(cloud("C7"))
}

test "on a last turn, any giant takes M4 to cut their loose weight from 24 to 6" {
  hand = "C4 C5 C10 C11 S1 A2 S3 A6 B12"
  expect choice_at(:start_of_hour_10, each(Seat.all), hand, "M4 V5 H14") == :take(cloud("M4"))
}

test "on a last turn, the burden is the loose weight" (hand: [Cloud; 10]) {
  weather = each(Weather.all)
  for at, burden in burdens_of(hand, view_at(:start_of_hour_10, :you, hand, weather: weather)) {
    expect burden == point * sets.loose_weight(clouds.without(hand, hand[at]), weather)
  }
}

test "three in a row are worth keeping, until the last turn" {
  hand = cards("A10 B11 C12 F5")
  (stage, best_drop) = each((Stage.end_of_hour_9, 3), (:start_of_hour_10, 2))
  expect burdens_of(hand, view_at(stage, :you, hand)).find_min_by(burden => burden) == best_drop
}

// The least loose weight that a drop can leave, by the rules of scoring.
fn least_left(held: [Cloud], weather: Weather) -> Int {
  left = held.map(one => sets.loose_weight(clouds.without(held, one), weather))
  left.min() else panic("a hand isn't empty")
}

test "on a last turn, a giant judges each cloud by the loose weight that it would leave now" (
  hand: [Cloud; 9],
  aloft: [Cloud; 3],
  seat: Seat,
  weather: Weather,
) {
  stage = each(
    Stage.start_of_hour_10, :middle_of_hour_10, :end_of_hour_10, :first_after_call,
    :second_after_call,
  )
  seen = view_at(stage, seat, hand, aloft, weather: weather)

  // A cloud has to save more than 7, or more than a third of the loose weight, to beat a draw.
  loose = sets.loose_weight(hand, weather)
  var best = Move.draw, most_saved = min(7, loose / 3)
  (three_turns_from_rain, gloom) = if weather is :downpour { (10, 4) } else { (12, 2) }
  for one in aloft {
    is_due_to_soak = one.height == three_turns_from_rain and stage is :start_of_hour_10
    saved = loose - least_left(seen.hand + [one], weather) + if is_due_to_soak { gloom } else { 0 }
    if saved > most_saved and would_keep(seen, one) {
      best = :take(one)
      most_saved = saved
    }
  }

  expect choose(seen) == best
}

test "on the day's very last turn, a giant drops what leaves the least loose weight" (
  hand: [Cloud; 10],
  seat: Seat,
) {
  weather = each(Weather.all)
  seen = view_at(:second_after_call, seat, hand, weather: weather)
  :drop(let_go) = choose(seen) else panic("the forecast has been called already")
  expect sets.loose_weight(clouds.without(hand, let_go), weather) == least_left(hand, weather)
}

test "a last drop that brings a soaking ties with one that leaves 2 more, and feeding decides" {
  seat = each(Seat.all)
  next = seats.downwind(seat)

  // F12 would come back to soak this giant as the day ends.
  hand = "{two_banks} {each("F12 V10", "V10 F12")}"
  (taken, let_go) = each(("V1", "F12"), ("F1", "V10"))
  took: List<Event> = [:took(next, cloud(taken))]
  expect choice_at(:start_of_hour_10, seat, hand, history: took) == :drop(cloud(let_go))
}

test "a giant still soaks a rival on a last turn, if that costs nothing" (seat: Seat) {
  // Two banks of five, so any cloud can go. Only the 13 would burst before the day ends.
  expect choice_at(:first_after_call, seat, "B1 B1 B1 B1 B13 C5 C5 C5 C5 C5") == :drop(cloud("B13"))
}

fn shuffled_day(seed: u64, first: Seat, weather: Weather) -> Day {
  var rng = random.new(seed), pouch = clouds.full_pouch()
  rng.shuffle(edit pouch)
  Day.deal(pouch, first, weather)
}

// What the forecast charges the giant who drops this cloud, if the others then only pass.
fn scored_after(take today: Day, let_go: Cloud) -> Int {
  seat = today.sky.over
  today.play(:drop(let_go))
  while today.phase() is not :over { pass(edit today) }
  forecast.score(today, seat).gloom()
}

test "no other drop on a last turn would have been scored less" (
  seed: u64,
  first: Seat,
  weather: Weather,
) {
  set_time_limit(120s)

  // Few days reach hour 10 unless the calls are held back.
  are_calls_made = each(true, false)
  var today = shuffled_day(seed, first, weather)
  while today.phase() is not :over {
    move = next_move(today)
    if move is :drop(let_go) and (today.caller is not none or day.hour_of(today.turn) == 10) {
      scores = today.hand(today.sky.over).map(one => scored_after(today, one))
      expect scored_after(today, let_go) == scores.min()
    }

    today.play(if move is :call(one) and not are_calls_made { :drop(one) } else { move })
  }
}

test "every move that a rival chooses is allowed" (seed: u64, first: Seat) {
  var today = shuffled_day(seed, first, each(Weather.all))
  while today.phase() is not :over { expect today.play(next_move(today)) succeeds }
}
