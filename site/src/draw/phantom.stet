// A race's ghost. It's all one pale color and its lines are dashed, as nothing of the player's is.
import browser
import ../rules/trip { Fix }
import ../rules/vector { Vector, up }
import ./brush { Pen, fill, leaf, point, stroke, trace_path }
import ./camera { Camera }

const mist = "rgb(226 214 255 / 0.5)"
const edge = "#ece2ff"

// This sets it off from sand and from bright water.
const shade = "rgb(72 44 140 / 0.55)"

pub fn paint(pen: Pen, lens: Camera, now: Fix) {
  pixel = 1.0 / lens.scale
  brush.on_water(pen, lens, () => paint_canoe(pen, now, pixel))

  pen.save()
  pen.set_line_dash([4.0, 7.0])
  trace_path(pen, [now.canoe + up(1.0), now.kite, now.lure].map(place => lens.project(place)))
  outline(pen, 1.0)
  pen.restore()

  brush.upright(pen, lens, now.lure, () => {
    pen.begin_path()
    brush.add_circle(pen, Vector {}, 0.8)
    paint_shape(pen, pixel)
  })

  brush.upright(pen, lens, now.kite, () => {
    pen.rotate((now.canoe - now.kite).direction().x * 0.55)
    leaf(pen, point(0.0, -2.8), point(0.0, 2.5), 3.2)
    paint_shape(pen, pixel)
  })

  paint_name(pen, lens.project(now.canoe + point(0.0, 4.6)))
}

fn paint_canoe(pen: Pen, now: Fix, pixel: F64) {
  pen.translate(now.canoe.x, now.canoe.y)
  pen.rotate(now.heading)
  for along in [-1.2, 1.1] {
    trace_path(pen, [point(along, -0.75), point(along, -1.95)])
    outline(pen, pixel)
  }

  leaf(pen, point(-2.4, -2.2), point(2.6, -2.2), 0.55)
  paint_shape(pen, pixel)
  leaf(pen, point(-4.1, 0.0), point(4.1, 0.0), 1.6)
  paint_shape(pen, pixel)
}

fn paint_name(pen: Pen, above: Vector) {
  pen.font = "italic 14px Georgia, serif"
  pen.text_align = :center
  pen.fill_style = edge
  pen.stroke_style = shade
  pen.line_width = 3
  pen.stroke_text("Ghost", above.x, above.y + 13.0)
  pen.fill_text("Ghost", above.x, above.y + 13.0)
}

fn paint_shape(pen: Pen, pixel: F64) {
  fill(pen, mist)
  outline(pen, pixel)
}

// Edges are measured in pixels, so that they're as plain on a phone.
fn outline(pen: Pen, pixel: F64) {
  stroke(pen, shade, 3.0 * pixel)
  stroke(pen, edge, 1.4 * pixel)
}
