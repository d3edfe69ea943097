test "a gust arrives later downwind, at the wind's own speed" {
  wind = Wind { speed: 10.0, gustiness: 0.2 }
  here = wind.at(Vector {}, 4s).x
  expect here > 11.0
  expect wind.at(Vector { x: 50.0 }, 9s).x.is_near(here, 1e-9)
}

test "the wind swings to each side by its veer, and no farther" {
  wind = Wind { angle: 0.5, gustiness: 0.3, veer: 0.2 }
  angles = List.filled_by(60, second => wind.at(Vector {}, 1s * second).angle())
  expect angles.min()?.is_near(0.3, 0.001) == true and angles.max()?.is_near(0.7, 0.001) == true
}
