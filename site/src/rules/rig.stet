// The rig is all that hangs from the fisher's hand: the kite line, the kite, the lure line and the
// lure. Nothing here is delayed on purpose. A move arrives late because the lines stretch and
// swing.
import ./line { Body, Line }
import ./lure { Lure }
import ./tick
import ./vector { Vector, polar, up }
import ./wind { Wind }

part proofs/rig

pub const least_line = 7.0
pub const most_line = 70.0
const lure_line_length = 11.0
const shortest_kite_line = 4.5

// The reel starts slowly, so that a tap trims the line and a long press hauls it.
const reel_speed = 7.0
const reel_speed_with_fish = 4.6
const reel_lag = 0.45

// The kite's mass is 1, so these forces are accelerations too.
const kite_drag = 1.3
const kite_lift = 0.95
const kite_weight = 3.0

pub table Reel | direction: F64 {
  haul_in      | -1.0
  hold         | 0.0
  let_out      | 1.0
}

pub type Rig {
  pub readonly kite: Body,
  pub readonly lure: Lure,
  // The length of both lines together. The lure line is the last to come in.
  pub readonly line_out: F64,
  reeling_speed: F64 = 0.0,
}

// Starts with the kite already up, and the lure in the water below it.
pub fn Rig.new(hand: Vector, wind: Wind, line_out: F64) -> Rig {
  reach = line_out - lure_line_length
  below = hand + polar(wind.angle, reach)
  Rig { kite: Body { position: below + up(reach * 0.42) }, lure: Lure(below.level()), line_out }
}

// A longer line is springier, so it passes a move on more slowly.
pub fn Rig.kite_line(self) -> Line {
  claim if least_line <= @line_out <= most_line { result.is_ordinary() }

  length = max(@line_out - lure_line_length, shortest_kite_line)
  Line { length, stiffness: 140.0 / length, damping: 1.0 }
}

pub fn Rig.lure_line(self) -> Line {
  claim if least_line <= @line_out <= most_line { result.is_ordinary() }

  length = @line_out - @kite_line().length
  Line { length, stiffness: 1.9 / length, damping: 0.02 }
}

pub fn Rig.reel(edit self, reel: Reel) {
  claim identical(@kite, old @kite) and identical(@lure, old @lure)

  goal = reel.direction * (if @lure.gait == :taken { reel_speed_with_fish } else { reel_speed })
  if goal * @reeling_speed <= 0.0 { @reeling_speed = 0.0 }
  @reeling_speed = tick.ease(@reeling_speed, goal, reel_lag)
  @line_out = (@line_out + @reeling_speed * tick.seconds).clamp(least_line, most_line)
  if @line_out == least_line or @line_out == most_line { @reeling_speed = 0.0 }
}

pub fn Rig.advance(edit self, hand: Body, wind: Wind, now: Duration, fish_thrust: Vector? = none) {
  // Each line draws the kite and the lure toward its other end, or does nothing.
  spec kite = old @kite.position
  spec bait = old @lure.body.position
  claim before Rig.fly_kite(_, to_hand, to_lure, _, _) {
    (old @kite_line()).could_give(to_hand, kite, hand.position)
      and (old @lure_line()).could_give(to_lure, kite, bait)
  }

  claim before Lure.advance(_, pull, _, _) { (old @lure_line()).could_give(pull, bait, kite) }
  claim before Lure.tow(_, pull, _) { (old @lure_line()).could_give(pull, bait, kite) }

  // Apart from those pulls, each is given only the wind or the fish.
  spec breeze = wind.at(kite, now)
  claim before Rig.fly_kite(rig, _, _, given, _) {
    identical(rig.kite, old @kite) and identical(given, breeze)
  }

  claim before Lure.advance(silk, _, given, _) {
    identical(silk, old @lure) and identical(given, breeze)
  }

  claim before Lure.tow(silk, _, given) {
    identical(silk, old @lure) and identical(some(given), fish_thrust)
  }

  // Each takes its own step, and nothing moves it afterward, but for the sea stopping the kite.
  claim last Rig.fly_kite(rig, _, _, _, _) returned _ and identical(@kite, afloat(rig.kite))
  claim if fish_thrust is none {
    last Lure.advance(silk, _, _, _) returned _ and identical(@lure, silk)
  } else {
    last Lure.tow(silk, _, _) returned _ and identical(@lure, silk)
  }

  air = wind.at(@kite.position, now)
  on_lure = @lure_line().pull(@lure.body, @kite)
  to_hand = @trimmed(@kite_line().pull(@kite, hand), air)
  to_lure = @lure_line().pull(@kite, @lure.body)
  @fly_kite(to_hand, to_lure, air, now)
  @float_kite()
  if fish_thrust is some(thrust) {
    @lure.tow(on_lure, thrust)
  } else {
    @lure.advance(on_lure, air, now)
  }
}

spec fn afloat(kite: Body) -> Body {
  if kite.position.z >= 0.0 { return kite }
  Body {
    position: Vector { ..kite.position, z: 0.0 },
    velocity: Vector { ..kite.velocity, z: 0.0 },
  }
}

fn Rig.fly_kite(edit self, to_hand: Vector, to_lure: Vector, air: Vector, now: Duration) {
  claim before Body.yield_to(body, _, _, _) { identical(body, old @kite) }
  claim last Body.yield_to(body, _, _, _) returned _ and identical(@kite, body)

  @kite.yield_to(to_hand + to_lure, 1.0, air_force(@kite, air, now) - up(kite_weight))
}

// A leaf kite never sits still. It weaves from side to side, which keeps the lure dancing.
fn air_force(kite: Body, air: Vector, now: Duration) -> Vector {
  airflow = air - kite.velocity
  across = Vector { x: -airflow.y, y: airflow.x }
  weave = 0.2 * (now.float_seconds() * 1.1).sin()
  airflow * kite_drag + up(loose_lift(kite, air)) + across * weave
}

// A real kite drops while it's given line, so trimming it makes things worse at first. This one's
// lift ignores most of its own drift.
fn loose_lift(kite: Body, air: Vector) -> F64 {
  (air - kite.velocity * 0.2).level().length() * kite_lift
}

// A taut line sets the kite at an angle, so that it feels all the airflow that paddling causes, and
// little of what the reel does. That changes how hard the line holds it down, by no more than the
// tension, and never so far that it pushes.
fn Rig.trimmed(self, pull: Vector, air: Vector) -> Vector {
  airspeed = max((air - @kite.velocity).level().length() + @reeling_speed * 0.7, 0.0)
  tension = pull.length()
  z = pull.z + (airspeed * kite_lift - loose_lift(@kite, air)).clamp(-tension, tension)
  is_pull = (z < 0.0 and pull.z < 0.0) or (z > 0.0 and pull.z > 0.0)
  Vector { ..pull, z: if is_pull { z } else { 0.0 } }
}

fn Rig.float_kite(edit self) {
  if @kite.position.z >= 0.0 { return }
  @kite = Body { position: @kite.position.level(), velocity: @kite.velocity.level() }
}
