test "a gust arrives later downwind, at the wind's own speed" {
  wind = Wind { speed: 10.0, gustiness: 0.2 }
  here = wind.at(Vector {}, 4s).x
  expect here > 11.0
  expect wind.at(Vector { x: 50.0 }, 9s).x.is_near(here, 1e-9)
}
