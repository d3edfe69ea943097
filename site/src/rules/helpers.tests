import ./lure { Lure }
import ./tick
import ./vector { Vector, up }

// Holds up a share of the lure's weight in still air, from one time until another.
pub fn dangle(edit bait: Lure, share: F64, from: Duration, until: Duration) {
  for i in from / tick.length..until / tick.length {
    bait.advance(up(0.75 * share), Vector {}, tick.length * i)
  }
}

// A lure that has just skipped this many times in one place.
pub fn skipped(times: Int, place: Vector) -> Lure {
  var bait = Lure(place), now = 0s
  while bait.skips.size < times {
    dangle(edit bait, 0.3, now, now + tick.length)
    now += tick.length
  }

  bait
}
