import random
import ./helpers { at_hour_four, cards, cloud, nearly, pass, scattered, staged }

test "a discard is a step heavier at each rival, who may take it as it is by then" {
  var today = staged(nearly, scattered, scattered, draws: "S2")
  today.play(:draw)
  today.play(:drop(cloud("F3")))
  expect today.sky == Sky { over: :grom, drifting: cards("F4") }
  pass(edit today)
  expect today.sky == Sky { over: :hulda, drifting: cards("F5 S3") }
  expect today.play(:take(cloud("F3"))) fails :not_in_sky(_)
  today.play(:take(cloud("F5")))
  expect today.hand(:hulda) == cards("{scattered} F5") and today.sky.drifting == cards("S3")
}

test "a 12 that nobody takes rains on the giant who dropped it" {
  var today = staged(nearly, scattered, scattered, draws: "S2")
  today.play(:draw)
  today.play(:drop(cloud("F12")))
  pass(edit today)
  pass(edit today)
  expect today.puddles[0] == cards("F14") and today.sky.drifting == cards("S4 S3")
  expect today.history.last() == :rained(:you, cloud("F14"))
}

test "in a downpour, a 12 that you drop soaks Grom at once" {
  var today = staged(nearly, scattered, scattered, draws: "S2", weather: :downpour)
  today.play(:draw)
  today.play(:drop(cloud("F12")))
  expect today.puddles[1] == cards("F12") and today.sky.drifting.is_empty()
  expect today.history.last() == :rained(:grom, cloud("F12"))
}

test "a turn is one pick and then one drop" {
  var today = staged(nearly, scattered, scattered, draws: "S2")
  expect today.play(each(Move.drop(cloud("A1")), :call(cloud("A1")))) fails :must_pick
  today.play(:draw)
  expect today.play(each(Move.draw, :take(cloud("A1")))) fails :must_drop
  expect today.play(:drop(cloud("S3"))) fails :not_in_hand(_)
}

test "a call needs 3 or less, and gives each rival one last turn" {
  var today = at_hour_four("B5 C6 H7 M8 F1 F10 F12 A3 V4", nearly, scattered, draws: "F14")
  today.play(:draw)
  expect today.play(:call(cloud("F14"))) fails :too_heavy(23)
  today.play(:call(cloud("V4")))
  today.play(:draw)
  expect today.play(:call(cloud("V11"))) fails :already_called
  today.play(:drop(cloud("V11")))
  expect today.phase() == :picking
  pass(edit today)
  expect today.caller == :you and today.phase() == :over
  expect today.play(:draw) fails :day_is_over
}

test "nobody calls in the first three hours" {
  var today = staged(nearly, nearly, nearly, draws: "F1")
  for _ in 0..each(0..9) { pass(edit today) }
  today.play(:draw)
  expect today.play(:call(cloud("V11"))) fails :too_early
}

test "4 is too heavy to call" {
  var today = at_hour_four("B6 C7 H8 M9 F1 F11 F12 A4 V14", scattered, scattered, draws: "F14")
  today.play(:draw)
  expect today.play(:call(cloud("V14"))) fails :too_heavy(4)
}

test "a call goes by the sets that the weather allows" {
  // Without V11, that's a front of four, a bank of four and A1.
  (weather, left) = each((Weather.gale, 53), (:fog, 27))
  var today = at_hour_four(nearly, scattered, scattered, draws: "F1", weather: weather)
  today.play(:draw)
  expect today.play(:call(cloud("V11"))) fails Refusal.too_heavy(left)

  one_bank = "F2 F4 F6 F8 F10 F12 F12 A3 V11"
  today = at_hour_four(one_bank, scattered, scattered, draws: "F1", weather: weather)
  today.play(:draw)
  expect today.play(:call(cloud("V11"))) succeeds
}

test "the day ends at dusk, unless its last turn is a call" {
  var today = staged(scattered, scattered, nearly, draws: "F14")
  for _ in 0..29 { pass(edit today) }
  today.play(:draw)
  if each(false, true) {
    today.play(:call(cloud("V11")))
    pass(edit today)
    pass(edit today)
  } else {
    today.play(:drop(cloud("V11")))
  }

  expect today.phase() == :over
}

// Follows every card through a day of random moves, by the rules as the brief words them.
test "each cloud is where a plain account says it is" (seed: u64) {
  weather = each(Weather.all)
  bursts_at = if weather is :downpour { 13 } else { 15 }
  var rng = random.new(seed), pouch = clouds.full_pouch()
  rng.shuffle(edit pouch)
  var today = Day.deal(pouch, :you, weather), hands = copy today.hands, aloft = List<(Kind, Int)>()
  var soakings = [0, 0, 0]
  pouch.remove_range(0, 27)
  for turn in 0..30 {
    edit hand = hands[turn % 3]
    if aloft.size > 0 and rng.chance(0.4) {
      (kind, height) = aloft.remove(rng.below(aloft.size))
      hand.push(Cloud { kind, height })
      today.play(:take(Cloud { kind, height }))
    } else {
      hand.push(pouch.pop() else panic("the pouch ran out"))
      today.play(:draw)
    }

    dropped = hand.remove(rng.below(10))
    today.play(:drop(dropped))
    aloft.push((dropped.kind, dropped.height))
    for edit one in aloft { one.1 += 1 }
    soakings[(turn + 1) % 3] += aloft.count(one => one.1 == bursts_at)
    aloft.retain(one => one.1 < bursts_at)

    sky_names = today.sky.drifting.map(one => "{one}")
    expect sky_names.sorted() == aloft.map(one => "{one.0.letter}{one.1}").sorted()
    expect today.pouch == pouch
    for at in 0..3 {
      expect today.hands[at].map(one => "{one}").sorted() == hands[at].map(one => "{one}").sorted()
      expect today.puddles[at].size == soakings[at]
    }
  }

  expect today.phase() == :over
}
