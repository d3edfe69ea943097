// All the fish of one trip, and the catch. No other file can change either of them.
import math { tau }
import random
import ./fish { Fish }
import ./line { Body }
import ./lure { Lure }
import ./reef { Disc, Reef }
import ./vector { Vector, polar }

// `fish` is a position in the shoal's list.
pub data Landing { fish: Int, time: Duration }

pub type Shoal { pub readonly fish: List<Fish>, pub readonly landings: List<Landing> = [] }
  // Each fish is landed only once.
  claim every later in 0..@landings.size {
    every earlier in 0..later { @landings[earlier].fish != @landings[later].fish }
  }
  // A fish that's in the catch is never back in the water.
  claim every landing in @landings {
    0 <= landing.fish < @fish.size and @fish[landing.fish].state == :landed
  }
  // Whatever is done to a shoal, no fish comes or goes, and none gets a second chance.
  claim every method {
    @fish.size == old @fish.size and every i, was in old @fish { may_become(was, @fish[i]) }
  }
  // Only a landing changes the catch.
  claim every method except [land] { @landings == old @landings }

// A fish's story runs one way: from free, to hooked, to landed or gone.
pub spec fn may_become(was: Fish, now: Fish) -> Bool {
  is_same_fish =
    now.species == was.species and now.grams == was.grams and identical(now.home, was.home)
  is_same_fish and match was.state {
    :cruising | :chasing => now.state != :landed
    :hooked => now.state is :hooked | :landed | :gone
    :landed | :gone => now.state == was.state
  }
}

pub fn Shoal.new(waters: Reef, seed: Int) -> Shoal {
  var rng = random.new(seed), stock = List<Fish>()
  for pool in waters.pools {
    for i, species in pool.fish {
      phase = tau * F64(i) / F64(pool.fish.size) + rng.float()
      body = Body { position: pool.water.center + polar(phase, pool.water.radius / 2.0) }

      // Weights go by 100 g, so those that are shown add up to the total that's shown.
      grams = species.usual_grams * rng.between(80, 130) / 10_000 * 100
      stock.push(Fish { species, grams, home: pool.water, body, phase })
    }
  }

  Shoal { fish: stock }
}

pub fn Shoal.grams_landed(self) -> Int { @landings.sum(landing => @fish[landing.fish].grams) }

pub fn Shoal.left_in(self, pool: Disc) -> Int {
  @fish.count(one => one.is_free() and one.home == pool)
}

pub fn Shoal.swim(edit self, bait: Lure, canoe: Vector, now: Duration) {
  claim every i, was in old @fish {
    if was.is_free() { @fish[i].is_free() } else { @fish[i].state == was.state }
  }

  claim every one in @fish {
    (one.state == :chasing)
      == (one.is_free() and bait.gait == :skipping and one.home.has(bait.body.position))
  }

  for edit one in @fish { one.swim(bait, canoe, now) }
}

// Hooks the first fish that strikes, if any does, and says which it is.
pub fn Shoal.strike(edit self, bait: Lure, canoe: Vector) -> Int? {
  claim if result is some(i) {
    0 <= i < old @fish.size
      and (old @fish)[i].will_strike(bait, canoe)
      and (old @fish)[i].can_reach(bait)
  }

  claim @fish.size == old @fish.size
  claim every i, was in old @fish {
    identical(@fish[i], if result == i { Fish { ..was, state: :hooked } } else { was })
  }

  claim (result is none)
    == every one in old @fish { not (one.will_strike(bait, canoe) and one.can_reach(bait)) }

  striker = try @fish.find_where(one => one.will_strike(bait, canoe) and one.can_reach(bait))
  @fish[striker].state = :hooked
  striker
}

// Does nothing unless the fish is on the line.
pub fn Shoal.land(edit self, which: Int, time: Duration) {
  proved require 0 <= which < @fish.size
  claim if (old @fish)[which].state == :hooked {
    @landings == old @landings + [Landing { fish: which, time }]
  } else {
    identical(self, old self)
  }

  claim every i, was in old @fish { i == which or @fish[i].state == was.state }

  if @fish[which].state != :hooked { return }
  @fish[which].state = :landed
  @landings.push(Landing { fish: which, time })
}

// A fish that has torn free at `place` doesn't come back.
pub fn Shoal.lose(edit self, which: Int, place: Vector) {
  proved require 0 <= which < @fish.size
  claim every i, was in old @fish {
    @fish[i].state == if i == which and was.state == :hooked { :gone } else { was.state }
  }

  if @fish[which].state != :hooked { return }
  @fish[which].state = :gone
  @fish[which].body.position = place
}

// The fish of a pool that has been disturbed leave for good.
pub fn Shoal.scare(edit self, pool: Disc) {
  claim every one in @fish { not (one.is_free() and one.home == pool) }
  claim @fish.size == old @fish.size
  claim every i, one in old @fish {
    identical(
      @fish[i],
      if one.is_free() and one.home == pool { Fish { ..one, state: :gone } } else { one },
    )
  }

  for edit one in @fish {
    if one.is_free() and one.home == pool { one.state = :gone }
  }
}
