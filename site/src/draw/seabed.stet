// The reef never changes, so it's painted once, on a canvas of its own.
import browser
import math { tau }
import random { Rng }
import ../rules/reef { Disc, Reef }
import ../rules/vector { Vector, polar }
import ./baked { Baked }
import ./brush { Pen, fill, point, spot, stroke }

pub const ocean_color = "#0a3f68"

// The painted area, in meters. The reef is at its middle.
const width = 350
const height = 240
const half_width = F64(width) / 2.0
const half_height = F64(height) / 2.0
const pixels_per_meter = 10
const coral_colors = ["#d9907c", "#c7ad62", "#9a84bd", "#4c9c78", "#7fae68", "#d6a3a8", "#3d8c80"]

pub fn bake(waters: Reef) -> Baked {
  pen = baked.new_pen(width * pixels_per_meter, height * pixels_per_meter)
  pen.scale(pixels_per_meter, pixels_per_meter)
  pen.translate(half_width, half_height)
  pen.line_join = :round

  var rng = random.new(7)
  paint_flat(pen, waters, edit rng)
  paint_channels(pen, waters.channels())
  for pool in waters.pools {
    if not waters.is_ocean(pool.water.center) { paint_pool(pen, pool.water, edit rng) }
  }

  paint_corals(pen, waters, edit rng)
  paint_islands(pen, waters.islands, edit rng)
  Baked(pen)
}

pub fn paint(pen: Pen, floor: Baked) {
  pen.draw_image(floor.canvas(), -half_width, -half_height, F64(width), F64(height))
}

fn anywhere(edit rng: Rng) -> Vector {
  point((rng.float() * 2.0 - 1.0) * half_width, (rng.float() * 2.0 - 1.0) * half_height)
}

// Many faint coats make a soft slope, since not every browser's canvas can blur.
fn paint_flat(pen: Pen, waters: Reef, edit rng: Rng) {
  brush.trace_path(pen, waters.outline())
  pen.close_path()
  for coat in 1..=20 {
    stroke(pen, "rgb(34 160 190 / 0.075)", F64(coat * coat) / 11.0)
  }

  fill(pen, "#6cc7ae")

  pen.save()
  pen.clip()
  for i in 0..5000 {
    color = if i % 2 == 0 { "rgb(226 240 196 / 0.1)" } else { "rgb(36 128 116 / 0.1)" }
    spot(pen, anywhere(edit rng), 0.8 + rng.float() * 3.4, color)
  }

  pen.restore()
}

fn paint_discs(pen: Pen, discs: [Disc], growth: F64, color: Str) {
  pen.begin_path()
  for water in discs { brush.add_circle(pen, water.center, water.radius + growth) }
  fill(pen, color)
}

fn paint_channels(pen: Pen, channels: [Disc]) {
  for coat in 0..5 {
    paint_discs(pen, channels, F64(coat) * 0.8, "rgb(206 242 214 / 0.17)")
  }

  paint_discs(pen, channels, 0.0, "#58d3d0")
  for coat in 1..=16 {
    paint_discs(pen, channels, F64(coat) * -0.55, "rgb(12 146 188 / 0.11)")
  }
}

fn paint_pool(pen: Pen, water: Disc, edit rng: Rng) {
  lobes = Disc { ..water, radius: water.radius * 1.3 }.ragged()
  for coat in 0..5 {
    paint_discs(pen, lobes, F64(coat) * 0.6, "rgb(206 242 214 / 0.17)")
  }

  paint_discs(pen, lobes, 0.0, "#3cbcc8")
  for coat in 1..=18 {
    paint_discs(pen, lobes, F64(coat) * -0.28, "rgb(9 70 128 / 0.15)")
  }

  for _ in 0..44 {
    place = water.center + polar(rng.float() * tau, water.radius * (1.3 + rng.float() * 0.15))
    paint_coral(pen, place, 0.4 + rng.float() * 0.7, edit rng)
  }
}

// Coral grows thickest along the banks, which shows the player where the canoe has to stop.
fn paint_corals(pen: Pen, waters: Reef, edit rng: Rng) {
  for _ in 0..26_000 {
    place = anywhere(edit rng)
    if waters.is_ocean(place) or waters.pools.any(pool => pool.water.gap_to(place) < 3.0) {
      continue
    }

    from_bank = waters.nearest_water(place).gap_to(place)
    thicket = (place.x * 0.13 + (place.y * 0.09).sin() * 2.0).sin() * (place.y * 0.16).sin()
    if from_bank < 0.7 or (from_bank > 3.0 and not rng.chance(0.1 + thicket * 0.45)) { continue }
    pen.global_alpha = if from_bank > 3.0 { 0.5 } else { 0.9 }
    paint_coral(pen, place, 0.5 + rng.float() * 0.9, edit rng)
  }

  pen.global_alpha = 1
}

fn paint_coral(pen: Pen, place: Vector, size: F64, edit rng: Rng) {
  color = coral_colors[rng.below(coral_colors.size)]
  spot(pen, place + point(0.2, 0.35), size * 1.15, "rgb(12 78 88 / 0.4)")
  for _ in 0..6 {
    lobe = place + polar(rng.float() * tau, size * 0.6)
    spot(pen, lobe, size * 0.55, color)
    spot(pen, lobe - point(0.12, 0.16) * size, size * 0.24, "rgb(255 250 220 / 0.3)")
  }
}

fn paint_islands(pen: Pen, islands: [Disc], edit rng: Rng) {
  shores = islands.flat_map(island => island.ragged())
  for coat in 0..10 {
    paint_discs(pen, shores, F64(coat) * 0.5, "rgb(214 244 218 / 0.22)")
  }

  paint_discs(pen, shores, 0.3, "#fdfdf4")
  paint_discs(pen, shores, 0.0, "#e6d3a0")
  paint_discs(pen, shores, -0.7, "#f7e9bf")
  for island in islands {
    for color in ["#2c6b45", "#3b8550", "#58a05a"] {
      for _ in 0..26 {
        bush = island.center + polar(rng.float() * tau, island.radius * 0.45 * rng.float().sqrt())
        spot(pen, bush, 0.5 + rng.float() * 0.8, color)
      }
    }
  }
}
