import ./pilot
import ./reefs
import ./trip { Trip }

expect size_for(reef.bounds, 900.0) == 1.0 and size_for(reef.bounds, 330.0).is_near(2.5, 1e-9)

test "two fish from one pool each have a number that can be read" {
  var outing = Trip(reefs.all[0], 5)
  while outing.shoal.landings.size < 2 { outing.advance(pilot.steer(outing)) }
  places = labels(outing.reef.pools, Record(outing), reef.bounds, 1.0).map(label => label.place)
  expect places[0].distance_to(places[1]) >= 6.0
}

// Here all nine strike in one pool.
test "wherever the fish struck, no number covers another, and none moves unless it has to" (
  spots: [(i8, i8); 9],
) {
  strikes = spots.map(((x, y)) => Vector { x: F64(x), y: F64(y) } / 12.0)
  wanted = strikes.map(place => Label { kind: :number, text: "1", place })
  places = spread(wanted, reef.bounds, 1.0).map(label => label.place)
  expect places.size == 9
  for i, place in places {
    expect places[..i].all(earlier => earlier.distance_to(place) >= 6.0)
    is_clear = places[..i].all(earlier => earlier.distance_to(strikes[i]) >= 6.0)
    expect (place == strikes[i]) == is_clear

    // It stays close: within 7 m for a pool's second fish, and a little farther for each one more.
    expect place.distance_to(strikes[i]) <= 7.0 * F64(i).sqrt()
  }
}
