// The lure is a tassel of spider silk. It skips if its line is lifting it when it meets the water,
// sinks if the line isn't, and flies if the line holds it clear.
import ./line { Body }
import ./vector { Vector, up }

part proofs/lure

// A skip is recent for this long.
pub const memory = 8s

pub const mass = 0.1
const gravity = 7.5
const air_drag = 0.2
const water_drag = 1.1
const gravity_in_water = 1.9
const sunk_depth = 0.25
const deepest = 1.5
const flying_height = 1.9
const longest_hop = 2.2s

pub type Gait = sinking | skipping | flying | taken
pub data Skip { place: Vector, time: Duration }

pub type Lure {
  pub readonly body: Body,
  pub readonly gait: Gait = :sinking,
  pub readonly skips: List<Skip> = [],
}
  // Sinking or flying breaks the spell, and the count starts again.
  claim @gait == :skipping or @skips.is_empty()

pub fn Lure.new(position: Vector) -> Lure { Lure { body: Body { position } } }

pub fn Lure.advance(edit self, pull: Vector, wind: Vector, now: Duration) {
  // Only recent skips are remembered.
  claim every skip in @skips { now - skip.time <= 8s }

  // A lure that's under the water, or high above it, never counts as skipping.
  claim if @body.position.z < -0.25 { @gait == :sinking }
  claim if @body.position.z > 1.9 { @gait == :flying }

  // At any height, the gait is true to what a player sees.
  claim match @gait {
    :skipping => any skip in @skips { now - skip.time <= 2.2s }
    :flying => @body.position.z > 0.0
    :sinking => not (@body.position.z > 0.0)
    :taken => false
  }

  // While it's skipping, no recent skip is forgotten, and at most one is added. That takes a line
  // that's lifting the lure, and leaves it just above the place of the skip.
  spec recent = (old @skips).filter(skip => now - skip.time <= 8s)
  claim if @gait == :skipping and not identical(@skips, recent) {
    @skips.last() is some(newest)
      and identical(@skips, recent + [newest])
      and newest.time == now
      and identical(@body.position, newest.place + up(0.01))
      and pull.z > 0.0
  }

  // It takes one step, in the air or in the water, and only a skip moves it after that.
  claim before Lure.swing(silk, _, _) { identical(silk.body, old @body) }
  claim before Lure.wallow(silk, _) { identical(silk.body, old @body) }
  claim before Lure.skip(silk, _) { has_stepped_to(silk.body) }
  claim has_stepped_to(@body)
    or (last Lure.skip(silk, _) returned _ and identical(@body, silk.body))

  if @gait == :taken { @gait = :sinking }
  if @body.position.z > 0.0 { @swing(pull, wind) } else { @wallow(pull) }
  @skips.retain(skip => now - skip.time <= memory)

  height = @body.position.z
  if height < -sunk_depth {
    @stop_skipping(:sinking)
  } else if height <= 0.0 and pull.z / mass > gravity_in_water {
    @skip(now)
  } else if height > flying_height or not @has_just_skipped(now) {
    @stop_skipping(if height > 0.0 { :flying } else { :sinking })
  }
}

spec fn has_stepped_to(body: Body) -> Bool {
  (any Lure.swing(silk, _, _) returned _ { identical(silk.body, body) })
    or (any Lure.wallow(silk, _) returned _ { identical(silk.body, body) })
}

// A fish has the lure, and swims at the surface with this `thrust`.
pub fn Lure.tow(edit self, pull: Vector, thrust: Vector) {
  // It takes one step, and is left where that puts it.
  claim last Body.yield_to(body, _, _, _) returned _ and identical(@body, body)
  claim Body.yield_to.calls.size == 1

  @stop_skipping(:taken)
  @body = Body { position: @body.position.level(), velocity: @body.velocity.level() }
  @body.yield_to(pull.level(), mass, thrust - @body.velocity * water_drag)
}

fn Lure.swing(edit self, pull: Vector, wind: Vector) {
  // It takes one step, and is left where that puts it.
  claim last Body.yield_to(body, _, _, _) returned _ and identical(@body, body)
  claim Body.yield_to.calls.size == 1

  drag = (wind - @body.velocity) * air_drag
  @body.yield_to(pull, mass, drag - up(gravity))
}

// Silk weighs little in the water, so a slight pull will bring it up.
fn Lure.wallow(edit self, pull: Vector) {
  // It takes one step, and is left where that puts it, but no more than 1.5 m deep.
  claim last Body.yield_to(body, _, _, _) returned _ and identical(@body, Body {
    ..body,
    position: Vector { ..body.position, z: max(body.position.z, -1.5) },
  })

  claim Body.yield_to.calls.size == 1

  @body.velocity.z = max(@body.velocity.z, -0.4)
  @body.yield_to(pull, mass, -@body.velocity * water_drag - up(gravity_in_water))
  @body.position.z = max(@body.position.z, -deepest)
}

// The water takes some of the lure's speed, and throws it back up.
fn Lure.skip(edit self, now: Duration) {
  place = @body.position.level()
  glide = @body.velocity.level()
  bounce = 1.9 + min(glide.length(), 4.0) * 0.15
  @body = Body { position: place + up(0.01), velocity: glide * 0.7 + up(bounce) }
  @gait = :skipping
  @skips.push(Skip { place, time: now })
}

fn Lure.stop_skipping(edit self, gait: Gait) {
  @gait = gait
  @skips.clear()
}

fn Lure.has_just_skipped(self, now: Duration) -> Bool {
  @skips.any(skip => now - skip.time <= longest_hop)
}
