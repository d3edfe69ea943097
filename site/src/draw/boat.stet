// The outrigger canoe, its paddler, and the ring of water that they disturb.
import browser
import math { tau }
import ../rules/canoe { Canoe }
import ./brush { Pen, fill, foam, leaf, point, spot, stroke, trace_path }

// How far the hull's paint reaches from the canoe's place, in meters.
pub const reach = 4.6

// The canoe's shape, which its ghost shares. It's in meters from its place, with the bow toward x.
// Two booms join the outrigger to the hull, at these distances along it.
pub const hull_width = 1.6
pub const outrigger_y = -2.2
pub const booms = [-1.2, 1.1]

pub fn trace_hull(pen: Pen) { leaf(pen, point(-4.1, 0.0), point(4.1, 0.0), hull_width) }

pub fn trace_outrigger(pen: Pen) {
  leaf(pen, point(-2.4, outrigger_y), point(2.6, outrigger_y), 0.55)
}

pub fn paint_disturbance(pen: Pen, boat: Canoe, seconds: F64) {
  middle = boat.body.position
  spot(pen, middle, boat.noise, "rgb(255 236 220 / 0.12)")
  for ripple in 0..3 {
    share = (seconds * 0.4 + F64(ripple) / 3.0).floor_mod(1.0)
    brush.ring(pen, middle, boat.noise * share, foam(share * (1.0 - share) * 1.5), 0.14)
  }

  brush.ring(pen, middle, boat.noise, "#ff8a63", 0.2)
}

pub fn paint(pen: Pen, boat: Canoe, fish_aboard: Int) {
  pen.save()
  pen.translate(boat.body.position.x, boat.body.position.y)
  pen.rotate(boat.heading)
  paint_bow_wave(pen, boat.body.velocity.length())
  paint_hull(pen)
  for i in 0..fish_aboard {
    across = (F64(i) * 2.1).sin() * 0.28
    leaf(pen, point(0.9, across), point(2.9, -across * 0.5), 0.26)
    fill(pen, "#dff3f5")
  }

  paint_paddler(pen, boat.strokes)
  pen.restore()
}

fn paint_bow_wave(pen: Pen, speed: F64) {
  for side in [-1.0, 1.0] {
    leaf(pen, point(4.3, 0.0), point(3.0 - speed * 1.5, side * (0.6 + speed * 0.3)), 0.5)
    fill(pen, foam(min(speed * 0.1, 0.5)))
  }
}

fn paint_hull(pen: Pen) {
  leaf(pen, point(-4.6, 0.0), point(4.4, 0.0), 2.3)
  fill(pen, "rgb(4 50 76 / 0.28)")
  trace_outrigger(pen)
  fill(pen, "#74452a")
  for along in booms {
    trace_path(pen, [point(along, 0.5), point(along, outrigger_y - 0.15)])
    stroke(pen, "#e0bd84", 0.2)
  }

  trace_hull(pen)
  fill(pen, "#b9552d")
  stroke(pen, "#4a2617", 0.1)
  leaf(pen, point(-3.2, 0.0), point(3.2, 0.0), 1.05)
  fill(pen, "#5a3320")
  for end in [-3.6, 3.6] { spot(pen, point(end, 0.0), 0.12, "#fff6e0") }
}

fn paint_paddler(pen: Pen, strokes: F64) {
  swing = (strokes * tau).cos()
  seat = point(-0.5 + swing * 0.12, 0.0)
  (grip, blade) = (point(0.35, -0.1), point(swing * 1.3 - 0.4, 2.2 + (strokes * tau).sin() * 0.25))
  trace_path(pen, [grip, blade])
  stroke(pen, "#e9cf9b", 0.14)
  leaf(pen, (grip + blade * 1.5) / 2.5, blade, 0.5)
  fill(pen, "#e9cf9b")

  trace_path(pen, [
    grip,
    seat + point(0.0, -0.6),
    seat + point(0.0, 0.6),
    (grip * 1.5 + blade) / 2.5,
  ])
  stroke(pen, "#8d5634", 0.3)
  spot(pen, seat, 0.62, "#f2d98f")
  brush.ring(pen, seat, 0.28, "#b8431f", 0.1)
}
