import ./lure { Gait }

const breeze = Wind {}

// A rig that's flown from a hand, with no canoe under it.
type Flight { rig: Rig, hand: Body, now: Duration = 0s }

fn Flight.new(line_out: F64) -> Flight {
  var flight = Flight { rig: Rig(up(1.0), breeze, line_out), hand: Body { position: up(1.0) } }
  flight.run(20s)
  flight
}

fn Flight.run(edit self, time: Duration, reel: Reel = :hold) {
  for _ in 0..time / tick.length {
    @now += tick.length
    @hand.accelerate(Vector {}, tick.seconds)
    @rig.reel(reel)
    @rig.advance(@hand, breeze, @now)
  }
}

fn gait_with(line_out: F64, downwind_speed: F64 = 0.0) -> Gait {
  var flight = Flight(line_out)
  flight.hand.velocity.x = downwind_speed
  flight.run(20s)
  flight.rig.lure.gait
}

test "too little line sinks the lure, and too much flies it" {
  expect gait_with(28.0) == :sinking
  expect gait_with(39.0) == :skipping
  expect gait_with(50.0) == :flying
}

test "paddling into the wind lifts the lure, and running before it lowers the lure" {
  expect gait_with(42.0) == :skipping and gait_with(42.0, downwind_speed: -3.0) == :flying
  expect gait_with(48.0) == :flying and gait_with(48.0, downwind_speed: 2.0) == :skipping
}

test "a move arrives late at the kite, and later at the lure" {
  var still = Flight(39.0), moving = Flight(39.0)
  moving.hand.velocity = polar(F64(each(0..8)) * 45.0.to_radians(), 2.0)

  // These are the times for which each has been within 2 m of where it would have been anyway.
  var kite_delay = 0s, lure_delay = 0s
  for _ in 0..100 {
    still.run(100ms)
    moving.run(100ms)
    (before, after) = (still.rig, moving.rig)
    if after.kite.position.distance_to(before.kite.position) < 2.0 { kite_delay += 100ms }
    if after.lure.body.position.distance_to(before.lure.body.position) < 2.0 { lure_delay += 100ms }
  }

  // The hand took a second to go that far.
  expect 1s < kite_delay < lure_delay < 8s
}

// With less than 15.5 m out, the reel takes in the lure line, and this isn't so.
test "so does a move of the reel" {
  (line_out, reel) = (each(20.0, 39.0, 55.0), each(Reel.haul_in, Reel.let_out))
  var still = Flight(line_out), moving = Flight(line_out)
  var reel_delay = 0s, kite_delay = 0s, lure_delay = 0s
  for _ in 0..40 {
    still.run(100ms)
    moving.run(100ms, reel: reel)
    (before, after) = (still.rig, moving.rig)
    if (after.line_out - before.line_out).abs() < 2.0 { reel_delay += 100ms }
    if after.kite.position.distance_to(before.kite.position) < 2.0 { kite_delay += 100ms }
    if after.lure.body.position.distance_to(before.lure.body.position) < 2.0 { lure_delay += 100ms }
  }

  expect reel_delay < kite_delay and kite_delay + 1s < lure_delay < 4s
}

// What one tick adds to the velocities of the kite and the lure in still air, with the hand and the
// lure this far from the kite. The kite line is 20 m long, and the lure line 11 m.
fn tug(kite: Vector, to_hand: Vector, to_lure: Vector, has_fish: Bool = false) -> (Vector, Vector) {
  var rig = Rig { kite: Body { position: kite }, lure: Lure(kite + to_lure), line_out: 31.0 }
  thrust = if has_fish { some(Vector {}) } else { none }
  rig.advance(Body { position: kite + to_hand }, Wind { speed: 1e-12 }, 0s, fish_thrust: thrust)
  (rig.kite.velocity, rig.lure.body.velocity)
}

fn is_about(found: Vector, wanted: Vector) -> Bool { (found - wanted).length() < 1e-9 }

test "a kite line that's stretched by a meter draws the kite to the hand, and not the lure" {
  way = polar(F64(each(0..6)), 0.8) - up(0.6)
  (kite, lure) = tug(up(13.0), way * 21.0, up(-5.0))
  (loose_kite, loose_lure) = tug(up(13.0), way * 19.9, up(-5.0))
  expect is_about(loose_kite, up(-0.03)) and is_about(loose_lure, up(-0.075))
  expect is_about(kite - loose_kite, way * 0.07) and lure == loose_lure
}

test "a stretched lure line draws its ends together, with the lure in the air, sunk or taken" {
  (height, has_fish) = each((3.0, false), (-1.0, false), (0.0, true))
  way = polar(F64(each(0..6)), 0.8) - up(0.6)
  start = up(height) - way * 12.0
  (kite, lure) = tug(start, up(-5.0), way * 12.0, has_fish: has_fish)
  (loose_kite, loose_lure) = tug(up(height) - way * 10.9, up(-5.0), way * 10.9, has_fish: has_fish)
  expect is_about(loose_kite, up(-0.03)) and is_about(loose_lure.level(), Vector {})

  // The lure has a tenth of the kite's mass, and a fish keeps it at the surface.
  impulse = way * (1.9 / 11.0 * 0.01)
  expect is_about(kite - loose_kite, impulse)
  expect is_about(lure - loose_lure, (if has_fish { impulse.level() } else { impulse }) * -10.0)
}

test "line that's let out faster than the kite can take it goes slack, and doesn't push" {
  var flight = Flight(20.0)
  flight.hand.velocity.x = 4.0
  flight.run(3s, reel: :let_out)
  (line, kite) = (flight.rig.kite_line(), flight.rig.kite)
  expect line.slack(flight.hand.position, kite.position) > 1.0
  expect line.pull(kite, flight.hand) == Vector {}
}

test "working the reel does nothing to a kite whose line is slack" {
  var held = Flight(39.0)
  held.rig.line_out = 60.0
  var reeled = copy held
  held.run(1s)
  reeled.run(1s, reel: each(Reel.let_out, Reel.haul_in))
  expect reeled.rig.kite_line().slack(reeled.hand.position, reeled.rig.kite.position) > 5.0
  expect reeled.rig.kite == held.rig.kite
}

// A second and a half of working the reel, while the hand moves at up to 6 m/s.
data Move { reel: Reel, east: i8, south: i8 }

test "at every tick, the hand and the reel can only draw the kite nearer than it would have gone" (
  moves: [Move; 6],
) {
  var flight = Flight(39.0)
  for move in moves {
    flight.hand.velocity = Vector { x: F64(move.east), y: F64(move.south) } / 30.0
    for _ in 0..150 {
      was = copy flight.rig
      flight.run(tick.length, reel: move.reel)

      // This kite has the same lure, but its reel is still and nobody is pulling its line.
      var loose = Rig { kite: was.kite, lure: was.lure, line_out: flight.rig.line_out }
      loose.advance(was.kite, breeze, flight.now)
      gain = flight.rig.kite.velocity - loose.kite.velocity
      way = flight.hand.position - was.kite.position
      if way.length() <= loose.kite_line().length { expect flight.rig.kite == loose.kite }
      expect [gain.x * way.x, gain.y * way.y].all(along => along >= 0.0)

      // The sea stops a kite that's falling, whichever way it's pulled.
      expect gain.z * way.z >= 0.0 or min(flight.rig.kite.position.z, loose.kite.position.z) == 0.0
    }
  }
}

test "a kite that has fallen in the sea flies again" {
  var flight = Flight(39.0)
  flight.rig.kite = Body { position: Vector { x: -5.0 } }
  flight.run(20s)
  expect flight.rig.lure.gait == :skipping
}

test "the reel stops at both ends of the line" {
  var flight = Flight(39.0)
  flight.run(20s, reel: :let_out)
  expect flight.rig.kite_line().length == 59.0 and flight.rig.lure_line().length == 11.0
  flight.run(20s, reel: :haul_in)
  expect flight.rig.kite_line().length == 4.5 and flight.rig.lure_line().length == 2.5
}
