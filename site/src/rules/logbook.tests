import ./pilot
import ./record { Record }
import ./reefs
import ./trip { Trip }

fn fix_at(time: Duration, along: F64, gait: Gait) -> Fix {
  kite = Vector { x: 3.0, y: 4.0, z: 12.0 } * along
  Fix { time, canoe: Vector { x: along }, kite, lure: Vector { y: along * 2.0 }, gait }
}

const there_and_back = [
  fix_at(0s, 0.0, :sinking),
  fix_at(1s, 10.0, :skipping),
  fix_at(2s, 20.0, :skipping),
  fix_at(3s, 10.0, :flying),
  fix_at(3.5s, 0.0, :skipping),
]

expect Traveler.all.map(traveler => traveler.meters(there_and_back)) == [40, 200, 80]
expect spells(there_and_back).map(spell => spell.length) == [2s, 1s, 500ms]
expect Gait.all.map(gait => time_spent(there_and_back, gait)) == [0s, 2.5s, 1s, 0s]
expect spells(there_and_back[..1]).is_empty() and Traveler.kite.meters(there_and_back[..1]) == 0

test "the chart is only as much larger than the reef as the paths need" {
  expect bounds_for(there_and_back) == reef.bounds
  expect bounds_for([fix_at(0s, 60.0, :flying)])
    == Bounds { ..reef.bounds, east: 184.0, south: 244.0 }
}

test "two fish from one pool each have a number that can be read" {
  var outing = Trip(reefs.all[0], 5)
  while outing.shoal.landings.size < 2 { outing.advance(pilot.steer(outing)) }
  places = number_places(Record(outing).prizes.map(prize => prize.struck_at))
  expect places[0].distance_to(places[1]) >= 6.0
}

// Here all nine strike in one pool.
test "wherever the fish struck, no number covers another, and none moves unless it has to" (
  spots: [(i8, i8); 9],
) {
  strikes = spots.map(((x, y)) => Vector { x: F64(x), y: F64(y) } / 12.0)
  places = number_places(strikes)
  expect places.size == 9
  for i, place in places {
    expect places[..i].all(earlier => earlier.distance_to(place) >= 6.0)
    is_clear = places[..i].all(earlier => earlier.distance_to(strikes[i]) >= 6.0)
    expect (place == strikes[i]) == is_clear

    // It stays close: within 7 m for a pool's second fish, and a little farther for each one more.
    expect place.distance_to(strikes[i]) <= 7.0 * F64(i).sqrt()
  }
}
