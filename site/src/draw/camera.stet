// The view looks down at a slant, so that the kite's height shows. North is up.
import ../rules/trip { Trip }
import ../rules/vector { Vector, polar }

// How long a meter to the south and a meter of height look, beside a meter to the east.
pub const squash = 0.82
const rise = 0.8

// The fewest meters between the edge of the screen and the canoe, the kite or the lure.
const border = 3.0

// `scale` is in pixels for each meter.
pub data Camera { center: Vector, scale: F64, width: F64, height: F64 }

// Frames the canoe and its rig, with room downwind to see where the lure is going.
pub fn Camera.new(outing: Trip, width: F64, height: F64) -> Camera {
  now = outing.fix()
  reach = (now.kite - now.canoe).level()
  center = now.canoe + reach * 0.3 + polar(outing.wind.angle, 10.0)
  var across = max(66.0, reach.x.abs() * 1.4 + 14.0), down = max(62.0, reach.y.abs() * 1.4 + 30.0)

  // The lure can stream far beyond the kite, so the view draws back to keep each of them in sight.
  in_meters = Camera { center, scale: 1.0, width: 0.0, height: 0.0 }
  for place in [now.canoe, now.kite, now.lure] {
    offset = in_meters.project(place)
    across = max(across, (offset.x.abs() + border) * 2.0)
    down = max(down, (offset.y.abs() + border) * 2.0)
  }

  Camera { center, scale: min(width / across, height / down), width, height }
}

pub fn in_window(outing: Trip) -> Camera {
  (width, height) = Window.size()
  Camera(outing, F64(max(width, 1)), F64(max(height, 1)))
}

pub fn Camera.project(self, place: Vector) -> Vector {
  Vector {
    x: @width / 2.0 + (place.x - @center.x) * @scale,
    y: @height / 2.0 + ((place.y - @center.y) * squash - place.z * rise) * @scale,
  }
}

// The place on the water that's under a pixel.
pub fn Camera.water_at(self, pixel: Vector) -> Vector {
  @center + Vector { x: pixel.x - @width / 2.0, y: (pixel.y - @height / 2.0) / squash } / @scale
}

pub fn Camera.northwest(self) -> Vector { @water_at(Vector {}) }
pub fn Camera.southeast(self) -> Vector { @water_at(Vector { x: @width, y: @height }) }

// Whether anything within `margin` meters of a place could be on the screen.
pub fn Camera.sees(self, place: Vector, margin: F64) -> Bool {
  (pixel, edge) = (@project(place), margin * @scale)
  -edge < pixel.x < @width + edge and -edge < pixel.y < @height + edge
}
