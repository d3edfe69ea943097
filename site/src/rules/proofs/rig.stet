part of rig

// The kite never moves against the pull of its two lines together.
pub proof fn kite_yields_to_its_lines(
  rig: Rig,
  to_hand: Vector,
  to_lure: Vector,
  air: Vector,
  now: Duration,
) {
  spec unpulled = flown(rig, Vector {}, Vector {}, air, now)
  claim line.has_yielded(flown(rig, to_hand, to_lure, air, now), unpulled, to_hand + to_lure)
}

// The kite's place after one tick in the air.
fn flown(take rig: Rig, to_hand: Vector, to_lure: Vector, air: Vector, now: Duration) -> Vector {
  rig.fly_kite(to_hand, to_lure, air, now)
  rig.kite.position
}
