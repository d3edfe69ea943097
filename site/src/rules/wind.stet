import ./vector { Vector, polar }

pub data Wind {
  // The way that it blows toward, in radians clockwise from east.
  angle: F64 = 0.0,
  speed: F64 = 9.0,
  // The share of its speed that the strongest gust adds, and that the deepest lull takes away.
  gustiness: F64 = 0.0,
  // How far it swings to each side, in radians.
  veer: F64 = 0.0,
  // How many seconds into its pattern the wind is when a trip starts.
  head_start: F64 = 0.0,
}

// This goes from -1 in a lull to 1 in a gust. Gusts travel downwind, so they can be seen coming.
pub fn Wind.gust(self, place: Vector, time: Duration) -> F64 {
  arrival = time.float_seconds() + @head_start - place.dot(polar(@angle, 1.0)) / @speed
  0.65 * (arrival * 0.31).sin() + 0.35 * (arrival * 0.73).sin()
}

pub fn Wind.at(self, place: Vector, time: Duration) -> Vector {
  swing = ((time.float_seconds() + @head_start) * 0.13).sin()
  polar(@angle + @veer * swing, @speed * (1.0 + @gustiness * @gust(place, time)))
}
