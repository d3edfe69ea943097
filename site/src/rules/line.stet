// A line can pull and can go slack, but never pushes. The kite line and the lure line are both
// Lines, and `Line.pull` is the only way that either of them moves anything.
import ./vector { Vector }

pub data Line {
  length: F64,
  // The tension for each meter that it's stretched by.
  stiffness: F64,
  // The tension for each meter a second at which its ends are parting.
  damping: F64,
}

// Whatever is tied to one end of a line.
pub data Body { position: Vector, velocity: Vector = Vector {} }

pub fn Body.accelerate(edit self, acceleration: Vector, seconds: F64) {
  @velocity += acceleration * seconds
  @position += @velocity * seconds
}

pub fn Line.tension(self, distance: F64, parting_speed: F64) -> F64 {
  claim result >= 0.0
  claim if distance <= @length { result == 0.0 }

  // A stretched line does pull, unless its ends are already closing.
  spec is_ordinary =
    1.0 <= @length <= 100.0 and 1.0 <= @stiffness <= 100.0 and 0.0 <= @damping <= 100.0
  claim if is_ordinary and @length + 0.01 <= distance <= 1000.0 and 0.0 <= parting_speed <= 1000.0 {
    result > 0.0
  }

  if distance <= @length { return 0.0 }

  // When the ends close quickly, the damping outweighs the stretch. A spring would push then.
  spring = (distance - @length) * @stiffness + parting_speed * @damping
  prove if is_ordinary and @length + 0.01 <= distance <= 1000.0 {
    (distance - @length) * @stiffness >= 0.005
  }

  if spring > 0.0 { spring } else { 0.0 }
}

// Whether a force along one axis would drive an end away from the other, which is `span` from it.
spec fn pushes(force: F64, span: F64) -> Bool {
  (span >= 0.0 and force < 0.0) or (span <= 0.0 and force > 0.0)
}

// The force on the `near` end of the line.
pub fn Line.pull(self, near: Body, far: Body) -> Vector {
  spec gap = far.position - near.position
  claim not pushes(result.x, gap.x) and not pushes(result.y, gap.y) and not pushes(result.z, gap.z)
  claim if gap.length() <= @length { result == Vector {} }

  span = far.position - near.position
  distance = span.length()
  parting_speed = (far.velocity - near.velocity).dot(span) / distance
  tension_per_meter = @tension(distance, parting_speed) / distance
  if tension_per_meter > 0.0 { span * tension_per_meter } else { Vector {} }
}

// How many meters of the line hang loose between two places.
pub fn Line.slack(self, from: Vector, to: Vector) -> F64 {
  max(@length - (to - from).length(), 0.0)
}
