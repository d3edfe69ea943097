// The fish: in their pools, on the line, and on their way into the canoe.
import browser
import ../rules/fish { Fish }
import ../rules/trip { Trip }
import ../rules/vector { Vector, polar, up }
import ./brush { Pen, fill, foam, leaf, point, spot, trace_path }
import ./camera { Camera }

const time_in_air = 700ms

pub fn paint(pen: Pen, lens: Camera, outing: Trip) {
  seconds = outing.time.float_seconds()
  for one in outing.shoal.fish {
    if one.state is :hooked | :landed or not lens.sees(one.body.position, 6.0) { continue }
    brush.upright(pen, lens, one.body.position, () => {
      // A fish that has fled fades out of sight.
      pen.global_alpha = (1.0 - one.home.gap_to(one.body.position) / 25.0).clamp(0.0, 0.9)
      if one.state == :chasing { paint_appetite(pen, one, outing) }
      to_lure = outing.rig.lure.body.position - one.body.position
      facing = if one.state == :chasing { to_lure } else { one.body.velocity }
      paint_fish(pen, one, facing, seconds * 8.0)
    })
  }

  paint_hooked(pen, lens, outing)
  paint_landing(pen, lens, outing)
}

// The height of a jump, from 0 up to 1 and back, when this share of it is over.
fn jump(share: F64) -> F64 { 4.0 * share * (1.0 - share) }

fn paint_hooked(pen: Pen, lens: Camera, outing: Trip) {
  fight = outing.fight else return
  (now, seconds) = (outing.fix(), outing.time.float_seconds())
  leap = fight.leap(outing.time)
  brush.on_water(pen, lens, () => {
    share = (seconds * 1.6).floor_mod(1.0)
    brush.ring(pen, now.lure, share * 3.0, foam(1.0 - share), if leap is none { 0.15 } else { 0.5 })
  })

  brush.upright(pen, lens, now.lure + up(jump(leap else 0.0) * 3.0), () => {
    thrash = jump(leap else 0.0) * (seconds * 14.0).sin() * 0.7
    paint_fish(
      pen,
      outing.shoal.fish[fight.fish],
      polar((now.canoe - now.lure).angle() + thrash, 1.0),
      seconds * 20.0,
    )
  })
}

fn paint_landing(pen: Pen, lens: Camera, outing: Trip) {
  for event in outing.events_after(outing.time - time_in_air) {
    :landing(which) = event.what else continue
    share = (outing.time - event.time).float_seconds() / time_in_air.float_seconds()
    way = outing.canoe.body.position - event.place
    brush.upright(pen, lens, event.place + way * share + up(jump(share) * 5.0), () => {
      paint_fish(pen, outing.shoal.fish[which], way, share * 20.0)
    })
  }
}

pub fn painted_length(one: Fish) -> F64 { 2.4 + F64(one.grams).cbrt() * 0.24 }

// The fish is 1 long before it's scaled, with the tip of its beak at the origin.
fn paint_fish(pen: Pen, one: Fish, facing: Vector, beat: F64) {
  length = painted_length(one)
  wag = (beat + one.phase).sin() * 0.045
  pen.rotate(point(facing.x, facing.y * camera.squash).angle())
  pen.scale(length, length * 1.35)
  trace_path(pen, [
    point(-0.85, wag),
    point(-1.04, wag * 2.2 - 0.08),
    point(-0.99, wag * 1.8),
    point(-1.04, wag * 2.2 + 0.08),
  ])
  fill(pen, "#7fd0d8")
  leaf(pen, point(-0.4, -0.11), point(-0.4, 0.11), 0.04)
  fill(pen, "#7fd0d8")
  leaf(pen, Vector {}, point(-0.5, 0.0), 0.04)
  fill(pen, "#eefbfb")
  leaf(pen, point(-0.17, 0.0), point(-0.95, wag), 0.1)
  fill(pen, "#eefbfb")
  leaf(pen, point(-0.3, 0.0), point(-0.92, wag), 0.045)
  fill(pen, "#2c9c9a")
  spot(pen, point(-0.26, 0.0), 0.014, "#0b2436")
}

// A chasing fish has a dot for each skip that it wants. They're red while the canoe is too near.
fn paint_appetite(pen: Pen, one: Fish, outing: Trip) {
  (bait, wanted) = (outing.rig.lure, one.species.skips_wanted)
  is_wary = one.room_from(outing.canoe.body.position, bait) < one.species.wariness
  lit = if is_wary { "#ff7a59" } else { "#ffe27a" }
  dots = List.filled_by(wanted, i => point((F64(i) - F64(wanted - 1) / 2.0) * 0.6, -2.0))
  trace_path(pen, dots)
  brush.stroke(pen, "rgb(6 28 46 / 0.75)", 0.85)
  for i, dot in dots {
    spot(pen, dot, 0.21, if i < one.skips_seen(bait) { lit } else { "#4f7088" })
  }
}
