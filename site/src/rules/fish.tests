import ./helpers { dangle, skipped }

const middle = Vector {}
const far_off = Vector { x: 100.0 }

fn fish_of(species: Species) -> Fish {
  Fish { species, grams: 1000, home: reef.disc(0.0, 0.0, 8.0), body: Body { position: middle } }
}

test "each kind wants its own count of skips, and its own distance from the canoe" {
  (kind, skips, meters) =
    each((Species.keeltail, 4, 20.0), (Species.agujon, 6, 30.0), (Species.houndfish, 8, 34.0))
  one = fish_of(kind)
  expect one.will_strike(skipped(skips, middle), Vector { x: meters })
  expect not one.will_strike(skipped(skips - 1, middle), far_off)
  expect not one.will_strike(skipped(skips + 2, middle), Vector { x: meters - 0.1 })
}

test "the canoe has to be far from both the fish and the lure" {
  bait = skipped(4, Vector { x: 5.0 })
  expect not fish_of(:keeltail).will_strike(bait, Vector { x: 22.0 })
  expect not fish_of(:keeltail).will_strike(bait, Vector { x: -18.0 })
  expect fish_of(:keeltail).will_strike(bait, Vector { x: -20.0 })
}

test "skips outside its pool mean nothing to a fish" {
  var one = fish_of(:keeltail)
  bait = skipped(8, Vector { x: 9.0 })
  one.swim(bait, far_off, 0s)
  expect one.state == :cruising and not one.will_strike(bait, far_off)
}

test "a fish chases a lure that skips, and forgets it when it sinks or flies" {
  (share, gait) = each((0.0, lure.Gait.sinking), (1.5, lure.Gait.flying))
  var one = fish_of(:keeltail), bait = skipped(4, middle)
  one.swim(bait, far_off, 3s)
  expect one.state == :chasing
  dangle(edit bait, share, 3s, 5s)
  one.swim(bait, far_off, 5s)
  expect bait.gait == gait and one.state == :cruising and not one.will_strike(bait, far_off)
}

test "slow skips never add up for a houndfish, since old ones are forgotten" {
  var bait = Lure(middle)
  dangle(edit bait, 0.65, 0s, 60s)
  expect bait.gait == :skipping and fish_of(:keeltail).will_strike(bait, far_off)
  expect not fish_of(:houndfish).will_strike(bait, far_off)
}

// Where a fish is at each tick of ten seconds, while the lure and the canoe keep still.
fn path_of(take one: Fish, bait: Lure, canoe: Vector) -> List<Vector> {
  var path = List<Vector>()
  for i in 0..1000 {
    one.swim(bait, canoe, tick.length * i)
    path.push(one.body.position)
  }

  path
}

const near_the_edge = Vector { x: 7.0 }

test "a fish closes on a lure that skips, but bites only once it has decided to strike" {
  (skips, will_bite) = each((3, false), (4, true))
  bait = skipped(skips, near_the_edge)
  gaps = path_of(fish_of(:keeltail), bait, far_off).map(at => at.distance_to(near_the_edge))
  expect gaps[300..].all(gap => gap < 3.5)
  expect gaps[300..].any(gap => gap <= 1.0) == will_bite
}

test "a fish circles its pool in just the same way, with the lure sunk, flying or far away" {
  var bait = Lure(near_the_edge)
  dangle(edit bait, each(0.0, 1.5), 0s, 2s)
  path = path_of(fish_of(:keeltail), bait, far_off)
  expect path == path_of(fish_of(:keeltail), Lure(far_off), far_off)
  expect path.all(at => at.length() < 8.0) and path[300].distance_to(path[999]) > 4.0
}

test "a fish that has fled swims away from the canoe" {
  path = path_of(Fish { ..fish_of(:keeltail), state: :gone }, Lure(middle), Vector { y: 12.0 })
  expect path[999].y < -60.0
}

test "a fish can bite a lure that's within a meter" {
  expect fish_of(:keeltail).can_reach(Lure(Vector { y: 1.0 }))
  expect not fish_of(:keeltail).can_reach(Lure(Vector { y: 1.01 }))
}
