import ./helpers { cards }

test "each cloud moves a seat and grows a step, and a 14 rains" {
  var sky = Sky { over: :hulda, drifting: cards("A1 F14 F13 V12") }
  expect sky.drift() == cards("F14")
  expect sky == Sky { over: :you, drifting: cards("A2 F14 V13") }
}

test "a cloud that nobody takes rains where it was said to" (cloud: Cloud, seat: Seat) {
  var sky = Sky { over: seat, drifting: [cloud] }
  for _ in cloud.height..14 { expect sky.drift().is_empty() }
  expect sky.drift() == [Cloud { kind: cloud.kind, height: 14 }]
  expect sky.over == rains_on(cloud, seat) and sky.drifting.is_empty()
}
