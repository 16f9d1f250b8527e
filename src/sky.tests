import ./helpers { cards }

test "each cloud moves a seat and grows a step, and a 14 rains" {
  var sky = Sky { over: :hulda, drifting: cards("A1 F14 F13 V12") }
  expect sky.drift(each(Weather.calm, :gale, :fog)) == cards("F14")
  expect sky == Sky { over: :you, drifting: cards("A2 F14 V13") }
}

test "in a downpour, a 12 rains" {
  var sky = Sky { over: :hulda, drifting: cards("A1 F12 F11") }
  expect sky.drift(:downpour) == cards("F12")
  expect sky == Sky { over: :you, drifting: cards("A2 F12") }
}

test "a cloud that nobody takes drifts and rains as foretold" (cloud: Cloud, seat: Seat) {
  // No downpour has a 13 or a 14 in it, but one would burst as it is.
  weather = each(Weather.all)
  top = if weather is :downpour { max(12, cloud.height) } else { 14 }
  var sky = Sky { over: seat, drifting: [cloud] }
  for turns in 1..=top - cloud.height {
    expect sky.drift(weather).is_empty()
    expect sky.drifting.first() == after(cloud, turns, weather)
  }

  expect sky.drift(weather) == [Cloud { kind: cloud.kind, height: top }]
  expect after(cloud, top + 1 - cloud.height, weather) is none
  expect sky.over == rains_on(cloud, seat, weather) and sky.drifting.is_empty()
}
