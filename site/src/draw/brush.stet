// The few shapes that everything is painted with.
import browser
import math { tau }
import ../rules/vector { Vector }
import ./camera { Camera }

pub type Pen = CanvasRenderingContext2D

pub fn add_circle(pen: Pen, center: Vector, radius: F64) {
  if radius <= 0.0 { return }
  pen.move_to(center.x + radius, center.y)
  pen.arc(center.x, center.y, radius, 0, tau)
}

pub fn spot(pen: Pen, center: Vector, radius: F64, color: Str) {
  pen.begin_path()
  add_circle(pen, center, radius)
  fill(pen, color)
}

pub fn ring(pen: Pen, center: Vector, radius: F64, color: Str, width: F64) {
  pen.begin_path()
  add_circle(pen, center, radius)
  stroke(pen, color, width)
}

// Begins a path through these points.
pub fn trace_path(pen: Pen, points: [Vector]) {
  pen.begin_path()
  for point in points { pen.line_to(point.x, point.y) }
}

// Begins a curve that's drawn toward `bend`.
pub fn curve(pen: Pen, from: Vector, bend: Vector, to: Vector) {
  pen.begin_path()
  pen.move_to(from.x, from.y)
  pen.quadratic_curve_to(bend.x, bend.y, to.x, to.y)
}

// Begins a shape that's pointed at both ends, as a leaf, a hull and a needlefish all are.
pub fn leaf(pen: Pen, from: Vector, to: Vector, width: F64) {
  middle = (from + to) / 2.0
  side = Vector { x: from.y - to.y, y: to.x - from.x }.direction() * width
  curve(pen, from, middle + side, to)
  pen.quadratic_curve_to(middle.x - side.x, middle.y - side.y, from.x, from.y)
}

pub fn fill(pen: Pen, color: Str) {
  pen.fill_style = color
  pen.fill()
}

pub fn stroke(pen: Pen, color: Str, width: F64) {
  pen.stroke_style = color
  pen.line_width = width
  pen.stroke()
}

// Readies the pen for `write`. The size and the edge's width are in pixels.
pub fn set_lettering(pen: Pen, size: Int, color: Str, edge_color: Str, edge_width: F64) {
  pen.font = "italic {size}px Georgia, serif"
  pen.text_align = :center
  pen.fill_style = color
  pen.stroke_style = edge_color
  pen.line_width = edge_width
}

// Writes a name with an edge, so that it can be read on any water.
pub fn write(pen: Pen, name: Str, pixel: Vector) {
  pen.stroke_text(name, pixel.x, pixel.y)
  pen.fill_text(name, pixel.x, pixel.y)
}

pub fn point(x: F64, y: F64) -> Vector { Vector { x, y } }

pub fn foam(opacity: F64) -> Text { "rgb(255 255 255 / {opacity.to_fixed(2)})" }

// Paints in the world's own meters, flat on the water.
pub fn on_water(pen: Pen, lens: Camera, paint: fn()) {
  upright(pen, lens, Vector {}, () => {
    pen.scale(1, camera.squash)
    paint()
  })
}

// Paints in meters from `place`, facing the viewer.
pub fn upright(pen: Pen, lens: Camera, place: Vector, paint: fn()) {
  origin = lens.project(place)
  pen.save()
  pen.translate(origin.x, origin.y)
  pen.scale(lens.scale, lens.scale)
  paint()
  pen.restore()
}
