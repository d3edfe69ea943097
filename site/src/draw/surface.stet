// What moves on the water: sunlight, gusts and the surf. All of it is painted in the world's
// meters.
import browser
import math { tau }
import ../rules/vector { Vector, polar }
import ../rules/wind { Wind }
import ./baked { Baked }
import ./brush { Pen, foam, point, stroke }
import ./camera { Camera }

const tile_pixels = 192
const tile_cells = 5
const wavelet_spacing = 5.0

// A number from 0 to 1 that looks random, and is always the same for one cell of a grid.
fn scatter(column: Int, row: Int) -> F64 {
  ((F64(column) * 127.1 + F64(row) * 311.7).sin() * 43758.5).floor_mod(1.0)
}

// A tile of the bright net that the sun throws on a shallow seabed.
pub fn bake_sunlight() -> Baked {
  pen = baked.new_pen(tile_pixels, tile_pixels)
  pen.fill_style = "#eafff8"
  for row in 0..tile_pixels {
    for column in 0..tile_pixels {
      share = point(F64(column), F64(row)) / F64(tile_pixels)
      ripple = point((share.y * tau * 4.0).sin(), (share.x * tau * 3.0).sin()) * 0.13
      pen.global_alpha = (-9.0 * gap_to_cell_wall(share * F64(tile_cells) + ripple)).exp()
      pen.fill_rect(column, row, 1, 1)
    }
  }

  Baked(pen)
}

// Each cell has a seed, and a wall runs wherever the nearest two are equally far.
fn gap_to_cell_wall(place: Vector) -> F64 {
  var nearest = 9.0, second = 9.0
  for i in 0..9 {
    column = place.x.floor().to_int_clamped() + i % 3 - 1
    row = place.y.floor().to_int_clamped() + i / 3 - 1
    (u, v) = (column.floor_mod(tile_cells), row.floor_mod(tile_cells))
    distance = place.distance_to(point(F64(column) + scatter(u, v), F64(row) + scatter(v + 9, u)))
    second = min(second, max(nearest, distance))
    nearest = min(nearest, distance)
  }

  second - nearest
}

// Two nets that slide across each other shimmer.
pub fn paint_sunlight(pen: Pen, lens: Camera, net: CanvasPattern, seconds: F64) {
  for (meters_per_pixel, drift) in [(0.1, point(0.5, 0.2)), (0.15, point(-0.3, 0.35))] {
    corner = (lens.northwest() - drift * seconds) / meters_per_pixel
    size = (lens.southeast() - lens.northwest()) / meters_per_pixel
    pen.save()
    pen.translate(drift.x * seconds, drift.y * seconds)
    pen.scale(meters_per_pixel, meters_per_pixel)
    pen.global_alpha = 0.075
    pen.fill_style = net
    pen.fill_rect(corner.x, corner.y, size.x, size.y)
    pen.restore()
  }
}

// A gust darkens the water that it crosses.
pub fn paint_gusts(pen: Pen, lens: Camera, breeze: Wind, time: Duration) {
  (corner, size) = (lens.northwest(), lens.southeast() - lens.northwest())
  span = polar(breeze.angle, size.length())
  from = lens.center - span / 2.0
  shade = pen.create_linear_gradient(from.x, from.y, from.x + span.x, from.y + span.y)
  for stop in 0..=12 {
    share = F64(stop) / 12.0
    strength = max(breeze.gust(from + span * share, time), 0.0)
    shade.add_color_stop(share, "rgb(6 44 88 / {(strength * 0.3).to_fixed(3)})")
  }

  pen.fill_style = shade
  pen.fill_rect(corner.x, corner.y, size.x, size.y)
}

// Wavelets run downwind and fade. They're larger and whiter in a gust.
pub fn paint_wavelets(pen: Pen, lens: Camera, breeze: Wind, time: Duration) {
  (first, last) = (lens.northwest() / wavelet_spacing, lens.southeast() / wavelet_spacing)
  for row in first.y.to_int_clamped() - 2..=last.y.to_int_clamped() + 1 {
    for column in first.x.to_int_clamped() - 2..=last.x.to_int_clamped() + 1 {
      age = (time.float_seconds() * 0.35 + scatter(column, row)).floor_mod(1.0)
      cell = point(F64(column) + scatter(row, column), F64(row) + scatter(column + 7, row))
      place = cell * wavelet_spacing + polar(breeze.angle, age * 4.0)
      strength = (breeze.gust(place, time) + 1.0) / 2.0
      side = polar(breeze.angle + tau / 4.0, 0.35 + strength * 0.6)
      brush.curve(pen, place - side, place + polar(breeze.angle, 0.55), place + side)
      stroke(pen, foam(age * (1.0 - age) * (0.4 + strength * strength * 2.2)), 0.13)
    }
  }
}

// Swells roll in from the ocean, and break on the rim.
pub fn paint_surf(pen: Pen, lens: Camera, rim: [Vector], seconds: F64) {
  for i, from in rim {
    if not lens.sees(from, 10.0) { continue }
    to = rim[(i + 1) % rim.size]
    seaward = from.direction()
    for swell in 0..3 {
      age = (seconds * 0.16 + F64(swell) / 3.0 + (F64(i) * 0.3).sin() * 0.2).floor_mod(1.0)
      offset = seaward * ((1.0 - age).powi(2) * 5.0 + scatter(i, swell) * 0.7 - 0.8)
      brush.leaf(pen, from + offset, to + (to - from) * 0.4 + offset, 0.2 + age * 1.1)
      brush.fill(pen, foam(min(age, (1.0 - age) * 4.0) * 0.9))
    }
  }
}
