import ./reefs

// A straight channel, 20 m wide, that runs east from the origin.
const strait = Reef {
  ..reefs.all[0],
  main_channel: reef.channel([reef.disc(0.0, 0.0, 10.0), reef.disc(120.0, 0.0, 10.0)]),
  side_channels: [],
}

fn Canoe.paddle(edit self, way: Vector, time: Duration, waters: Reef = strait) {
  for _ in 0..time / tick.length { @advance(way, Vector {}, waters) }
}

test "paddling hard is faster and louder than paddling gently, and resting is quiet" {
  var hard = Canoe(strait), gentle = Canoe(strait)
  hard.paddle(Vector { x: 9.0 }, 10s)
  gentle.paddle(Vector { x: 0.3 }, 10s)
  expect hard.body.velocity.x.is_near(5.6, 0.05) and hard.noise.is_near(12.0, 0.1)
  expect gentle.body.velocity.x.is_near(1.68, 0.05) and gentle.noise.is_near(7.1, 0.1)
  hard.paddle(Vector {}, 10s)
  expect hard.noise.is_near(5.0, 0.1)
}

test "the canoe turns the short way round" {
  var canoe = Canoe { ..Canoe(strait), heading: 3.0 }
  canoe.paddle(polar(-3.0, 1.0), 1s)
  expect canoe.heading.is_near(tau - 3.0, 0.001)
}

test "scraping along the coral is louder than any paddling" {
  var canoe = Canoe(strait)
  canoe.paddle(Vector { x: 1.0, y: 1.0 }, 8s)
  expect canoe.noise > 14.0 and canoe.body.position.x > 12.0
}

test "the noise of a scrape dies down, whether the canoe rests against the coral or leaves it" {
  var canoe = Canoe(strait)
  canoe.paddle(Vector { x: 1.0, y: 1.0 }, 8s)
  expect canoe.noise.is_near(16.0, 0.1)

  var leaving = copy canoe
  leaving.paddle(Vector { x: 1.0, y: -0.3 }, 5s)
  canoe.paddle(Vector { y: 1.0 }, 10s)
  expect leaving.noise.is_near(12.0, 0.3) and canoe.noise < 6.0 and canoe.body.position.y > 7.8
}

test "a pool is disturbed as soon as the ring touches its edge" {
  canoe = Canoe(strait)
  expect canoe.disturbs(reef.disc(13.0, 0.0, 8.0))
  expect not canoe.disturbs(reef.disc(13.1, 0.0, 8.0))
}

test "no paddling takes the canoe out of the channels" (ways: [(i8, i8); 6]) {
  lagoon = reefs.all[0]
  var canoe = Canoe(lagoon)
  for way in ways {
    canoe.paddle(Vector { x: F64(way.0), y: F64(way.1) }, 3s, waters: lagoon)
    expect lagoon.channels().any(water => water.gap_to(canoe.body.position) < -1.9)
  }
}
