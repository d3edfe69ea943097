expect Vector { x: 2.0, y: 3.0, z: 6.0 }.length() == 7.0
expect Vector { x: 3.0, z: 50.0 }.distance_to(Vector { y: 4.0 }) == 5.0
expect Vector {}.direction() == Vector {}
expect up(9.0).at_most(2.0) == up(2.0)
expect up(1.0).at_most(2.0) == up(1.0)
