import random
import ./day { Day }
import ./helpers { cards, cloud, nearly, scattered, staged }
import ./seats { Seat }

fn next_move(today: Day) -> Move { choose(view.of(today)) }

test "a rival takes the cloud that finishes a set, and calls" {
  var today = staged(scattered, nearly, scattered, draws: "F1")
  today.play(:draw)
  today.play(:drop(cloud("F1")))
  expect next_move(today) == :grab(cloud("F2"))
  today.play(next_move(today))
  expect next_move(today) == :call(cloud("V11"))
}

test "a rival leaves a useless cloud, and drops its heaviest stray" {
  var today = staged(scattered, "B1 C2 H3 M4 F1 F2 F3 A8 V12", scattered, draws: "S7")
  today.play(:draw)
  today.play(:drop(cloud("M11")))
  expect next_move(today) == :draw
  today.play(:draw)
  expect next_move(today) == :drop(cloud("V12"))
}

test "every move that a rival chooses is allowed" (seed: u64, first: Seat) {
  var rng = random.new(seed), pouch = clouds.full_pouch()
  rng.shuffle(edit pouch)
  var today = Day.deal(pouch, first)
  while today.phase() is not :over { expect today.play(next_move(today)) succeeds }
}
