import ./reefs

test "a channel passes through its bends, with no gaps on the way" {
  bends = [disc(0.0, 0.0, 5.0), disc(30.0, 0.0, 9.0), disc(30.0, 30.0, 6.0)]
  discs = channel(bends)
  expect bends.all(bend => discs.has(bend))
  for i in 1..discs.size {
    expect discs[i].center.distance_to(discs[i - 1].center) < 4.0
  }
}

test "every pool fits on the chart, and no island stands in a channel or a pool" {
  for reef in reefs.all {
    for pool in reef.pools {
      (middle, radius) = (pool.water.center, pool.water.radius)
      expect bounds.west + radius < middle.x < bounds.east - radius
      expect bounds.north + radius < middle.y < bounds.south - radius
    }

    for water in reef.channels() + reef.pools.map(pool => pool.water) {
      for island in reef.islands { expect water.gap_to(island.center) > island.radius - 1.0 }
    }

    expect reef.channels().all(water => not reef.is_ocean(water.center))
  }
}
