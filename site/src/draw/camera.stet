// The view looks down at a slant, so that the kite's height shows. North is up.
import ../rules/trip { Trip }
import ../rules/vector { Vector, polar }

// How long a meter to the south and a meter of height look, beside a meter to the east.
pub const squash = 0.82
const rise = 0.8

// `scale` is in pixels for each meter.
pub data Camera { center: Vector, scale: F64, width: F64, height: F64 }

// Frames the canoe and its rig, with room downwind to see where the lure is going.
pub fn Camera.new(outing: Trip, width: F64, height: F64) -> Camera {
  now = outing.fix()
  reach = (now.kite - now.canoe).level()
  center = now.canoe + reach * 0.3 + polar(outing.wind.angle, 10.0)
  across = max(66.0, reach.x.abs() * 1.4 + 14.0)
  down = max(62.0, reach.y.abs() * 1.4 + 30.0)
  Camera { center, scale: min(width / across, height / down), width, height }
}

pub fn in_window(outing: Trip) -> Camera {
  (width, height) = Window.size()
  Camera(outing, F64(max(width, 1)), F64(max(height, 1)))
}

pub fn Camera.project(self, place: Vector) -> Vector {
  Vector {
    x: @width / 2.0 + (place.x - @center.x) * @scale,
    y: @height / 2.0 + ((place.y - @center.y) * squash - place.z * rise) * @scale,
  }
}

// The place on the water that's under a pixel.
pub fn Camera.water_at(self, pixel: Vector) -> Vector {
  @center + Vector { x: pixel.x - @width / 2.0, y: (pixel.y - @height / 2.0) / squash } / @scale
}

pub fn Camera.northwest(self) -> Vector { @water_at(Vector {}) }
pub fn Camera.southeast(self) -> Vector { @water_at(Vector { x: @width, y: @height }) }

// Whether anything within `margin` meters of a place could be on the screen.
pub fn Camera.sees(self, place: Vector, margin: F64) -> Bool {
  (pixel, edge) = (@project(place), margin * @scale)
  -edge < pixel.x < @width + edge and -edge < pixel.y < @height + edge
}
