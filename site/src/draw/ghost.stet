// A race's ghost. It's all one pale color and its lines are dashed, as nothing of the player's is.
import browser
import ../rules/canoe
import ../rules/trip { Fix }
import ../rules/vector { Vector, up }
import ./boat
import ./brush { Pen, fill, point, stroke, trace_path }
import ./camera { Camera }
import ./tackle

const mist = "rgb(226 214 255 / 0.5)"
const edge = "#ece2ff"

// This sets it off from sand and from bright water.
const shade = "rgb(72 44 140 / 0.55)"

pub fn paint(pen: Pen, lens: Camera, now: Fix) {
  pixel = 1.0 / lens.scale
  brush.on_water(pen, lens, () => paint_canoe(pen, now, pixel))

  pen.save()
  pen.set_line_dash([4.0, 7.0])
  trace_path(
    pen,
    [now.canoe + up(canoe.hand_height), now.kite, now.lure].map(place => lens.project(place)),
  )
  outline(pen, 1.0)
  pen.restore()

  brush.upright(pen, lens, now.lure, () => {
    pen.begin_path()
    brush.add_circle(pen, Vector {}, 0.8)
    paint_shape(pen, pixel)
  })

  brush.upright(pen, lens, now.kite, () => {
    pen.rotate(tackle.kite_lean(now))
    tackle.trace_kite(pen)
    paint_shape(pen, pixel)
  })

  brush.set_lettering(pen, 14, edge, shade, 3.0)
  brush.write(pen, "Ghost", lens.project(now.canoe + point(0.0, boat.reach)) + point(0.0, 13.0))
}

fn paint_canoe(pen: Pen, now: Fix, pixel: F64) {
  pen.translate(now.canoe.x, now.canoe.y)
  pen.rotate(now.heading)

  // The booms would show through the hull and the outrigger, so they only span the water between.
  (inner, outer) = (0.05 - boat.hull_width / 2.0, boat.outrigger_y + 0.25)
  for along in boat.booms {
    trace_path(pen, [point(along, inner), point(along, outer)])
    outline(pen, pixel)
  }

  boat.trace_outrigger(pen)
  paint_shape(pen, pixel)
  boat.trace_hull(pen)
  paint_shape(pen, pixel)
}

fn paint_shape(pen: Pen, pixel: F64) {
  fill(pen, mist)
  outline(pen, pixel)
}

// Edges are measured in pixels, so that they're as plain on a phone.
fn outline(pen: Pen, pixel: F64) {
  stroke(pen, shade, 3.0 * pixel)
  stroke(pen, edge, 1.4 * pixel)
}
