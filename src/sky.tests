import ./helpers { cards }

test "each cloud moves a seat and grows a step, and a 14 rains" {
  var sky = Sky { over: :hulda, drifting: cards("A1 F14 F13 V12") }
  expect sky.drift() == cards("F14")
  expect sky == Sky { over: :you, drifting: cards("A2 F14 V13") }
}

test "a cloud that nobody takes drifts and rains as foretold" (cloud: Cloud, seat: Seat) {
  var sky = Sky { over: seat, drifting: [cloud] }
  for turns in 1..=14 - cloud.height {
    expect sky.drift().is_empty()
    expect sky.drifting.first() == after(cloud, turns)
  }

  expect sky.drift() == [Cloud { kind: cloud.kind, height: 14 }]
  expect after(cloud, 15 - cloud.height) is none
  expect sky.over == rains_on(cloud, seat) and sky.drifting.is_empty()
}
