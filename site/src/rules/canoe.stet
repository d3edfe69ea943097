// The canoe keeps to the channels, and disturbs a ring of water around itself.
import math { pi, tau }
import ./line { Body }
import ./reef { Disc, Reef }
import ./tick
import ./vector { Vector, polar, up }

part proofs/canoe

const thrust = 4.76
const forward_drag = 0.85
const sideways_drag = 2.4
const turning_speed = 2.6
const mass = 100.0
const half_beam = 2.0
pub const hand_height = 1.0

// These are radii of the ring of disturbed water.
const resting_noise = 5.0
const noise_per_speed = 1.25
const scraping_noise = 16.0

pub data Canoe {
  body: Body,
  heading: F64,
  noise: F64 = resting_noise,
  // How many strokes have been paddled, with the part of the one that's under way.
  strokes: F64 = 0.0,
  is_scraping: Bool = false,
}

pub fn Canoe.new(reef: Reef) -> Canoe {
  (start, next) = (reef.main_channel[0].center, reef.main_channel[1].center)
  Canoe { body: Body { position: start }, heading: (next - start).angle() }
}

// Where the kite line is held.
pub fn Canoe.hand(self) -> Body { Body { ..@body, position: @body.position + up(hand_height) } }

pub fn Canoe.disturbs(self, water: Disc) -> Bool { water.gap_to(@body.position) <= @noise }

// Whether the ripples are within a few strokes of this water.
pub fn Canoe.threatens(self, water: Disc) -> Bool { water.gap_to(@body.position) <= @noise + 6.0 }

// `paddle` points the way to go, and its length is the effort, up to 1.
pub fn Canoe.advance(edit self, paddle: Vector, pull: Vector, reef: Reef) {
  // Unless it meets the coral, the canoe is left where the paddle and the line have taken it.
  spec place = glided(old self, paddle, pull)
  spec water = reef.nearest_water(place)
  claim if Disc { ..water, radius: water.radius - 2.0 }.has(place) {
    identical(@body.position, place)
  }

  @glide(paddle, pull)
  @keep_off_coral(reef)
  @make_noise()
}

fn Canoe.glide(edit self, paddle: Vector, pull: Vector) {
  effort = min(paddle.length(), 1.0)
  if effort > 0.0 { @turn_toward(paddle.angle()) }
  @strokes += effort * 1.2 * tick.seconds

  bow = polar(@heading, 1.0)
  forward = bow * @body.velocity.dot(bow)
  drag = forward * forward_drag + (@body.velocity - forward) * sideways_drag
  drive = bow * (thrust * effort * max(bow.dot(paddle.direction()), 0.0))
  @body.yield_to(pull.level(), mass, drive - drag)
}

fn Canoe.turn_toward(edit self, angle: F64) {
  most = turning_speed * tick.seconds
  @heading += ((angle - @heading + pi).floor_mod(tau) - pi).clamp(-most, most)
}

// The canoe slides along the coral. Resting against it is quiet, and hitting it isn't.
fn Canoe.keep_off_coral(edit self, reef: Reef) {
  water = reef.nearest_water(@body.position)
  room = Disc { ..water, radius: water.radius - half_beam }
  @is_scraping = false
  if room.has(@body.position) { return }

  @is_scraping = @body.velocity.length() > 1.0
  outward = (@body.position - room.center).direction()
  sliding = @body.velocity - outward * max(@body.velocity.dot(outward), 0.0)
  @body = Body { position: room.nearest_to(@body.position), velocity: sliding * 0.995 }
}

fn Canoe.make_noise(edit self) {
  from_speed = resting_noise + @body.velocity.length() * noise_per_speed
  @noise = if @is_scraping {
    tick.ease(@noise, scraping_noise, 0.1)
  } else {
    tick.ease(@noise, from_speed, 0.7)
  }
}
