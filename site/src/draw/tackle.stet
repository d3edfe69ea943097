// The kite, the lure, the two lines, and the trails that show each following the one before.
import browser
import ../rules/line { Line }
import ../rules/reef { Disc }
import ../rules/trip { Fix, Trip }
import ../rules/vector { Vector, polar, up }
import ./brush { Pen, fill, foam, leaf, point, spot, stroke, trace_path }
import ./camera { Camera }

// How far the lure's paint reaches from its place, in meters.
pub const lure_reach = 1.0

const trail_fixes = 28
const shadow = "rgb(4 36 60 / 0.3)"

pub fn paint_trails(pen: Pen, outing: Trip) {
  recent = outing.track[max(outing.track.size - trail_fixes, 0)..] + [outing.fix()]
  paint_trail(pen, recent.map(fix => fix.canoe), "#ffffff", 0.9, 0.3)
  paint_trail(pen, recent.map(fix => fix.kite), "#ffd257", 0.16, 0.55)
  paint_trail(pen, recent.map(fix => fix.lure), "#ffffff", 0.14, 0.55)
}

fn paint_trail(pen: Pen, places: [Vector], color: Str, width: F64, opacity: F64) {
  pen.save()
  pen.line_cap = :butt
  for i in 1..places.size {
    pen.global_alpha = opacity * F64(i) / F64(places.size)
    trace_path(pen, places[i - 1..=i])
    stroke(pen, color, width)
  }

  pen.restore()
}

pub fn paint_shadows(pen: Pen, now: Fix) {
  leaf(pen, now.kite - point(1.7, 0.0), now.kite + point(1.7, 0.0), 1.6)
  fill(pen, shadow)
  if now.lure.z > 0.0 { spot(pen, now.lure, 0.4, shadow) }
}

pub fn paint(pen: Pen, lens: Camera, outing: Trip) {
  (now, seconds) = (outing.fix(), outing.time.float_seconds())
  paint_line(pen, lens, outing.rig.kite_line(), outing.canoe.hand().position, now.kite)
  paint_line(pen, lens, outing.rig.lure_line(), now.kite, now.lure)
  if now.gait != :taken {
    brush.upright(pen, lens, now.lure, () => paint_lure(pen, now, seconds))
  }

  brush.upright(pen, lens, now.kite, () => paint_kite(pen, kite_tilt(outing), seconds))
}

// The kite leans toward the canoe. That's all that a fix can tell of its tilt, and so it's all of a
// ghost's.
pub fn kite_lean(now: Fix) -> F64 { (now.canoe - now.kite).direction().x * 0.55 }

fn kite_tilt(outing: Trip) -> F64 { kite_lean(outing.fix()) + outing.rig.kite.velocity.y * 0.09 }

// Discs that cover the kite and its streamer as they're painted, in meters from its middle.
pub fn kite_cover(outing: Trip) -> List<Disc> {
  tilt = kite_tilt(outing)
  tail = streamer(tilt, outing.time.float_seconds())
    .map(place => Disc { center: polar(place.angle() + tilt, place.length()), radius: 0.3 })
  tail + [Disc { center: Vector {}, radius: 3.2 }]
}

// A line sags by its slack, as far as the water, and is fainter while it isn't pulling.
fn paint_line(pen: Pen, lens: Camera, cord: Line, from: Vector, to: Vector) {
  slack = cord.slack(from, to)
  sag = (slack * cord.length * 0.3).sqrt() + from.distance_to(to) * 0.025
  trace_path(pen, List.filled_by(21, i => {
    share = F64(i) / 20.0
    belly = 4.0 * share * (1.0 - share) * sag
    place = from + (to - from) * share + Vector { x: belly * 0.6, z: -belly }
    lens.project(Vector { ..place, z: max(place.z, min(to.z, 0.0)) })
  }))

  stroke(pen, "rgb(4 36 60 / 0.22)", 3.0)
  stroke(pen, foam(if slack > 0.0 { 0.6 } else { 0.95 }), 1.2)
}

fn paint_lure(pen: Pen, now: Fix, seconds: F64) {
  if now.gait == :sinking { pen.global_alpha = 0.45 }
  spot(pen, Vector {}, 0.85, foam(0.22))
  for strand in 0..3 {
    leaf(pen, Vector {}, polar(1.1 + F64(strand) * 0.5 + (seconds * 9.0).sin() * 0.3, 1.0), 0.28)
    fill(pen, "white")
  }

  spot(pen, Vector {}, 0.33, "white")
}

// The kite's outline, which its ghost shares.
pub fn trace_kite(pen: Pen) { leaf(pen, point(0.0, -2.8), point(0.0, 2.5), 3.2) }

// The kite is sewn from sago leaves, with a streamer at its foot.
fn paint_kite(pen: Pen, tilt: F64, seconds: F64) {
  pen.rotate(tilt)
  trace_path(pen, streamer(tilt, seconds))
  stroke(pen, "#ff6b4a", 0.22)

  trace_kite(pen)
  fill(pen, "#ffd257")
  stroke(pen, "#8a5a1c", 0.1)
  for rib in -2..=2 {
    (height, reach) = (F64(rib) * 0.75, 1.45 - F64(rib * rib) * 0.13)
    trace_path(pen, [
      point(-reach, height - 0.15),
      point(0.0, height + 0.45),
      point(reach, height - 0.15),
    ])
    stroke(pen, if rib == 0 { "#d9482b" } else { "#dba234" }, if rib == 0 { 0.3 } else { 0.09 })
  }

  trace_path(pen, [point(0.0, -3.1), point(0.0, 2.5)])
  stroke(pen, "#8a5a1c", 0.13)
}

fn streamer(tilt: F64, seconds: F64) -> List<Vector> {
  List.filled_by(14, i => {
    along = F64(i) * 0.3
    point(
      along * (0.16 * (along * 2.4 - seconds * 9.0).sin() - tilt * along * 0.4),
      2.2 + along * 0.6,
    )
  })
}
