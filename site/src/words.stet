// How weights, times and directions are written.
import math { tau }
import ./rules/vector { Vector }

const compass_points = [
  "east", "southeast", "south", "southwest", "west", "northwest", "north", "northeast",
]

pub fn kilograms(grams: Int) -> Text { "{(F64(grams) / 1000.0).to_fixed(1)} kg" }

pub fn clock(time: Duration) -> Text { "{time.seconds() / 60}:{(time.seconds() % 60).zero_pad(2)}" }

pub fn compass(way: Vector) -> Str {
  compass_points[(way.angle() / tau * 8.0).round().to_int_clamped().floor_mod(8)]
}

expect kilograms(4200) == "4.2 kg" and kilograms(0) == "0.0 kg"
expect clock(65.9s) == "1:05"
expect compass(Vector { x: 3.0, y: -4.0 }) == "northeast" and compass(Vector { x: -1.0 }) == "west"
