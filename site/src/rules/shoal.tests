import ./helpers { skipped }
import ./reefs
import ./species { Species }

const lagoon = reefs.all[0]
const far_off = Vector { x: -500.0 }

fn with_first_hooked() -> Shoal {
  var shoal = Shoal(lagoon, 1)
  expect shoal.strike(skipped(4, shoal.fish[0].body.position), far_off) == 0
  shoal
}

test "a fish that's landed twice is counted once, and never strikes again" {
  var shoal = with_first_hooked()
  shoal.land(0, 5s)
  shoal.land(0, 6s)
  shoal.lose(0, Vector {})
  expect shoal.landings == [Landing { fish: 0, time: 5s }]
  expect shoal.grams_landed() == shoal.fish[0].grams
  expect shoal.strike(skipped(4, shoal.fish[0].body.position), far_off) is none
}

test "a fish that was never hooked, or has torn free, can't be landed" {
  var shoal = with_first_hooked()
  shoal.lose(0, Vector {})
  shoal.land(0, 5s)
  shoal.land(1, 5s)
  expect shoal.landings.is_empty() and shoal.grams_landed() == 0
}

test "a fish that has torn free in its own pool swims off, and never strikes again" {
  var shoal = with_first_hooked()
  (pool, place) = (lagoon.pools[0].water, shoal.fish[0].body.position)
  shoal.lose(0, place)
  expect shoal.left_in(pool) == 1

  bait = skipped(8, place)
  for _ in 0..1000 {
    shoal.swim(bait, far_off, 5s)
    expect shoal.strike(bait, far_off) != 0
  }

  expect pool.gap_to(shoal.fish[0].body.position) > 50.0
}

test "a scare empties one pool, but leaves a hooked fish on the line" {
  var shoal = with_first_hooked()
  shoal.scare(lagoon.pools[0].water)
  expect shoal.fish[0].state == :hooked
  expect lagoon.pools.map(pool => shoal.left_in(pool.water)) == [0, 2, 2, 2, 1]
}

test "the catch weighs what its fish do, and one that tore free adds nothing" {
  var shoal = Shoal(lagoon, 1)
  for (which, grams) in [(8, 4100), (3, 1700), (2, 500)] {
    shoal.fish[which].grams = grams
    shoal.fish[which].state = :hooked
  }

  shoal.land(8, 5s)
  shoal.lose(3, Vector {})
  shoal.land(2, 6s)
  expect shoal.grams_landed() == 4600
}

table weights(kind: Species) -> (Int, Int) {
  :keeltail  => (400, 600)
  :agujon    => (1200, 2000)
  :houndfish => (3300, 5400)
}

test "each pool starts with its own fish in it, of a likely weight in whole 100 g" (seed: u32) {
  waters = reefs.all[seed % 3]
  shoal = Shoal(waters, seed)
  for pool in waters.pools {
    stock = shoal.fish.filter(one => one.home == pool.water)
    expect stock.map(one => one.species) == pool.fish
    for one in stock {
      (least, most) = weights(one.species)
      expect least <= one.grams <= most and one.grams % 100 == 0
      expect one.is_free() and pool.water.has(one.body.position)
    }
  }
}
