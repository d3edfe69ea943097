part of lure

// In the air or in the water, the lure never moves against its line's pull.
pub proof fn yields_to_its_line(bait: Lure, pull: Vector, wind: Vector, now: Duration) {
  claim line.has_yielded(
    advanced(bait, pull, wind, now),
    advanced(bait, Vector {}, wind, now),
    pull,
  )

  prove line.has_yielded(swung(bait, pull, wind), swung(bait, Vector {}, wind), pull)
  prove line.has_yielded(wallowed(bait, pull), wallowed(bait, Vector {}), pull)
}

// Nor does it with a fish on.
pub proof fn yields_with_a_fish_on(bait: Lure, pull: Vector, thrust: Vector) {
  claim line.has_yielded(towed(bait, pull, thrust), towed(bait, Vector {}, thrust), pull)
}

// These give the lure's place after one call, for the claims above.
fn advanced(take bait: Lure, pull: Vector, wind: Vector, now: Duration) -> Vector {
  spec moved = if old bait.body.position.z > 0.0 {
    swung(old bait, pull, wind)
  } else {
    wallowed(old bait, pull)
  }

  claim identical(result, moved)
    or (pull.z > 0.0 and moved.z <= 0.0 and identical(result, moved.level() + up(0.01)))

  bait.advance(pull, wind, now)
  bait.body.position
}

fn swung(take bait: Lure, pull: Vector, wind: Vector) -> Vector {
  bait.swing(pull, wind)
  bait.body.position
}

fn wallowed(take bait: Lure, pull: Vector) -> Vector {
  bait.wallow(pull)
  bait.body.position
}

fn towed(take bait: Lure, pull: Vector, thrust: Vector) -> Vector {
  bait.tow(pull, thrust)
  bait.body.position
}
