part of rig

// The kite never moves against the pull of its two lines together.
pub proof fn kite_yields_to_its_lines(
  rig: Rig,
  to_hand: Vector,
  to_lure: Vector,
  air: Vector,
  now: Duration,
) {
  spec pulled = flown(rig, to_hand, to_lure, air, now)
  spec unpulled = flown(rig, Vector {}, Vector {}, air, now)
  claim line.has_yielded(pulled.position, unpulled.position, to_hand + to_lure)
}

// A line can't push by some other name. Given the same two pulls and the same air, a kite goes the
// same way on any rig, whatever its reel is doing.
pub proof fn kite_feels_only_the_pulls(
  rig: Rig,
  other: Rig,
  to_hand: Vector,
  to_lure: Vector,
  air: Vector,
  now: Duration,
) {
  claim if identical(rig.kite, other.kite) {
    identical(flown(rig, to_hand, to_lure, air, now), flown(other, to_hand, to_lure, air, now))
  }
}

// The kite after one tick in the air.
fn flown(take rig: Rig, to_hand: Vector, to_lure: Vector, air: Vector, now: Duration) -> Body {
  rig.fly_kite(to_hand, to_lure, air, now)
  rig.kite
}
