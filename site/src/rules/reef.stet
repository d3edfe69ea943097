// The shape of a reef. It's coral everywhere inside its rim, apart from its channels and pools.
import math { tau }
import ./species { Species }
import ./vector { Vector, polar }
import ./wind { Wind }

// The edges of a map.
pub data Bounds { west: F64, north: F64, east: F64, south: F64 }

pub fn Bounds.joined(self, other: Bounds) -> Bounds {
  Bounds {
    west: min(@west, other.west),
    north: min(@north, other.north),
    east: max(@east, other.east),
    south: max(@south, other.south),
  }
}

// Every reef fits in these, with its pools.
pub const bounds = Bounds { west: -165.0, north: -110.0, east: 165.0, south: 110.0 }

pub data Disc { center: Vector, radius: F64 }

pub fn disc(x: F64, y: F64, radius: F64) -> Disc { Disc { center: Vector { x, y }, radius } }

// How far a place is outside the disc. It's negative inside.
pub fn Disc.gap_to(self, place: Vector) -> F64 { @center.distance_to(place) - @radius }
pub fn Disc.has(self, place: Vector) -> Bool { @gap_to(place) <= 0.0 }

pub fn Disc.nearest_to(self, place: Vector) -> Vector {
  @center + (place.level() - @center).at_most(@radius)
}

// Some overlapping discs that roughly fill this one, for a natural outline.
pub fn Disc.ragged(self) -> List<Disc> {
  List.filled_by(7, i => {
    reach = 0.27 + 0.09 * (F64(i * i) + @center.x).sin()
    Disc {
      center: @center + polar(F64(i) * 0.9 + @center.y, @radius * reach),
      radius: @radius * 0.66,
    }
  })
}

pub data Pool { name: Text, water: Disc, fish: List<Species> }

pub data Reef {
  name: Text,
  description: Text,
  wind: Wind,
  // A channel is a chain of overlapping discs. A trip begins at the start of the main one.
  main_channel: List<Disc>,
  side_channels: List<Disc>,
  pools: List<Pool>,
  islands: List<Disc>,
  // Each number bends the rim in its own way.
  rim_shape: F64,
}

pub fn Reef.channels(self) -> List<Disc> { @main_channel + @side_channels }

// The disc of open water that a place is deepest in, or else nearest to.
pub fn Reef.nearest_water(self, place: Vector) -> Disc {
  main = @main_channel.min_by(water => water.gap_to(place)) else panic("a reef needs a channel")
  side = @side_channels.min_by(water => water.gap_to(place)) else return main
  if side.gap_to(place) < main.gap_to(place) { side } else { main }
}

// Where the reef meets the ocean, in one direction from its middle. The rim is a rounded oblong.
pub fn Reef.rim(self, angle: F64) -> Vector {
  oblong = 1.0 / ((angle.cos() / 136.0).abs().powi(3) + (angle.sin() / 88.0).abs().powi(3)).cbrt()
  bays = 0.035 * (angle * 3.0 + @rim_shape).sin() + 0.025 * (angle * 7.0 + @rim_shape * 2.0).sin()
  spurs = 0.008 * (angle * 19.0).sin() + 0.005 * (angle * 43.0).sin()
  polar(angle, oblong * (1.0 + bays + spurs))
}

pub fn Reef.outline(self) -> List<Vector> { List.filled_by(240, i => @rim(tau * F64(i) / 240.0)) }

pub fn Reef.is_land(self, place: Vector) -> Bool { @islands.any(island => island.has(place)) }

pub fn Reef.is_ocean(self, place: Vector) -> Bool {
  place.level().length() > @rim(place.angle()).length()
}

// Makes a smooth channel that passes through each of these discs, with a disc every 3 m or so.
pub fn channel(bends: [Disc]) -> List<Disc> {
  var discs = List<Disc>()
  for i in 1..bends.size {
    (before, from, to) = (bends[max(i - 2, 0)], bends[i - 1], bends[i])
    after = bends[min(i + 1, bends.size - 1)]
    steps = (from.center.distance_to(to.center) / 3.0).to_int_clamped(1, 100)
    for step in 0..steps {
      share = F64(step) / F64(steps)
      center = spline(before.center, from.center, to.center, after.center, share)
      discs.push(Disc { center, radius: from.radius + (to.radius - from.radius) * share })
    }
  }

  if bends.last() is some(last) { discs.push(last) }
  discs
}

// A point on the Catmull-Rom curve from b to c.
fn spline(a: Vector, b: Vector, c: Vector, d: Vector, share: F64) -> Vector {
  square = a * 2.0 - b * 5.0 + c * 4.0 - d
  cube = (b - c) * 3.0 + d - a
  b + (c - a + (square + cube * share) * share) * (share / 2.0)
}
