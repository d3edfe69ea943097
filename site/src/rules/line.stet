// A line can pull and can go slack, but never pushes. The kite line and the lure line are both
// Lines. `Line.pull` gives the force, and `Body.yield_to` is the only way that it moves anything.
import ./tick
import ./vector { Vector }

pub data Line {
  length: F64,
  // The tension for each meter that it's stretched by.
  stiffness: F64,
  // The tension for each meter a second at which its ends are parting.
  damping: F64,
}

// Whatever is tied to one end of a line.
pub data Body { position: Vector, velocity: Vector = Vector {} }

pub fn Body.accelerate(edit self, acceleration: Vector, seconds: F64) {
  @velocity += acceleration * seconds
  @position += @velocity * seconds
}

// Moves a body for one tick under a line's pull. `other` is its acceleration from everything else.
pub fn Body.yield_to(edit self, pull: Vector, mass: F64, other: Vector) {
  proved require 0.1 <= mass <= 100.0
  claim has_yielded(@position, place_after(old self, Vector {}, mass, other), pull)
  claim identical(@position, place_after(old self, pull, mass, other))
  claim identical(@velocity, old @velocity + (other + pull / mass) * tick.seconds)

  @accelerate(other + pull / mass, tick.seconds)
}

pub spec fn place_after(body: Body, pull: Vector, mass: F64, other: Vector) -> Vector {
  opaque  // This keeps the floats out of the proofs that compare two calls.
  body.position + (body.velocity + (other + pull / mass) * tick.seconds) * tick.seconds
}

// Whether a pull has left something no farther back, along any axis, than it would have been
// anyway.
pub spec fn has_yielded(pulled: Vector, unpulled: Vector, pull: Vector) -> Bool {
  keeps_up(pulled.x, unpulled.x, pull.x)
    and keeps_up(pulled.y, unpulled.y, pull.y)
    and keeps_up(pulled.z, unpulled.z, pull.z)
}

spec fn keeps_up(pulled: F64, unpulled: F64, pull: F64) -> Bool {
  (if pull >= 0.0 { not (pulled < unpulled) }) and (if pull <= 0.0 { not (pulled > unpulled) })
}

pub spec fn Line.is_ordinary(self) -> Bool {
  1.0 <= @length <= 100.0 and 0.1 <= @stiffness <= 100.0 and 0.0 <= @damping <= 100.0
}

pub fn Line.tension(self, distance: F64, parting_speed: F64) -> F64 {
  claim result >= 0.0
  claim if distance <= @length { result == 0.0 }

  // A stretched line does pull, unless its ends are already closing.
  claim if @is_ordinary()
      and @length + 0.01 <= distance <= 1000.0
      and 0.0 <= parting_speed <= 1000.0 {
    result > 0.0
  }

  if distance <= @length { return 0.0 }

  // When the ends close quickly, the damping outweighs the stretch. A spring would push then.
  spring = (distance - @length) * @stiffness + parting_speed * @damping
  prove if @is_ordinary() and @length + 0.01 <= distance <= 1000.0 {
    (distance - @length) * @stiffness >= 0.0005
  }

  if spring > 0.0 { spring } else { 0.0 }
}

// Whether a force along one axis would drive an end away from the other, which is `span` from it.
spec fn pushes(force: F64, span: F64) -> Bool {
  (span >= 0.0 and force < 0.0) or (span <= 0.0 and force > 0.0)
}

// Whether this line could put such a force on its `near` end, without pushing.
pub spec fn Line.could_give(self, force: Vector, near: Vector, far: Vector) -> Bool {
  gap = far - near
  is_push = pushes(force.x, gap.x) or pushes(force.y, gap.y) or pushes(force.z, gap.z)
  not is_push and if gap.length() <= @length { force == Vector {} }
}

// The force on the `near` end of the line.
pub fn Line.pull(self, near: Body, far: Body) -> Vector {
  claim @could_give(result, near.position, far.position)

  // A stretched line does give a force, unless its ends are already closing.
  spec gap = far.position - near.position
  spec parting = (far.velocity - near.velocity).dot(gap) / gap.length()
  claim if @is_ordinary()
      and @length + 0.01 <= gap.length() <= 1000.0
      and 0.0 <= parting <= 1000.0 {
    result != Vector {}
  }

  span = far.position - near.position
  distance = span.length()
  parting_speed = (far.velocity - near.velocity).dot(span) / distance
  tension_per_meter = @tension(distance, parting_speed) / distance
  if tension_per_meter > 0.0 { span * tension_per_meter } else { Vector {} }
}

// How many meters of the line hang loose between two places.
pub fn Line.slack(self, from: Vector, to: Vector) -> F64 {
  max(@length - (to - from).length(), 0.0)
}
