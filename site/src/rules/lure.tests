import ./helpers { dangle, skipped }

const place = Vector { x: 3.0, y: -4.0 }

// A lure that has been at rest at this height for one tick, with this share of its weight held up.
fn released(height: F64, share: F64) -> Lure {
  var bait = Lure(place + up(height))
  dangle(edit bait, share, 5s, 5.01s)
  bait
}

test "a lure skips if it's at the surface, with over a quarter of its weight held up" {
  expect released(each(-0.24, -0.01), 0.26).skips == [Skip { place, time: 5s }]
}

test "one that's held up by less, or is deeper, or hasn't touched the water, doesn't skip" {
  (height, share, gait) =
    each((-0.01, 0.25, Gait.sinking), (-0.26, 0.26, Gait.sinking), (0.01, 0.26, Gait.flying))
  bait = released(height, share)
  expect bait.gait == gait and bait.skips.is_empty()
}

test "a lure that hangs just clear of the water is flying 2.2 seconds after its last skip" {
  var bait = released(-0.01, 0.26)
  bait.body = Body { position: place + up(0.5) }
  dangle(edit bait, 1.0, 5.01s, 7.21s)
  expect bait.gait == :skipping
  dangle(edit bait, 1.0, 7.21s, 7.22s)
  expect bait.gait == :flying and bait.skips.is_empty()
}

test "a lure that hangs just under the water is sinking 2.2 seconds after its last skip" {
  var bait = released(-0.01, 0.26)
  bait.body = Body { position: place + up(-0.1) }
  dangle(edit bait, 0.25, 5.01s, 7.21s)
  expect bait.gait == :skipping
  dangle(edit bait, 0.25, 7.21s, 7.22s)
  expect bait.gait == :sinking and bait.skips.is_empty()
}

test "a flying lure that drops in the water, and doesn't skip, is sinking at once" {
  var bait = Lure(place + up(1.0))
  dangle(edit bait, 0.0, 0s, 500ms)
  expect bait.gait == :flying
  dangle(edit bait, 0.0, 500ms, 600ms)
  expect bait.body.position.z < 0.0 and bait.gait == :sinking
}

test "a lure keeps its skips up to 25 cm under and 1.9 m up, and no farther" {
  (height, share, count) = each((-0.24, 0.2, 4), (-0.26, 0.2, 0), (1.89, 1.0, 4), (1.91, 1.0, 0))
  var bait = skipped(4, place)
  now = bait.skips[3].time
  bait.body = Body { position: place + up(height) }
  dangle(edit bait, share, now + 10ms, now + 20ms)
  expect bait.skips.size == count and (bait.gait == :skipping) == (count > 0)
}

test "a lure that a fish has let go of starts its count again" {
  var bait = skipped(4, place)
  bait.tow(Vector {}, Vector {})
  expect bait.gait == :taken and bait.skips.is_empty()
  dangle(edit bait, 0.0, 4s, 4.01s)
  expect bait.gait == :sinking
}
