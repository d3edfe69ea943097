// An old hand who fishes by himself, with only the controls that a player has. He plays behind the
// first screen and whenever a player calls him, and the tests use him to show that every reef can
// be fished.
import ./fight { Fight }
import ./reef { Disc }
import ./rig { Reel }
import ./trip { Input, Trip }
import ./vector { Vector, polar }

const casting_distance = 35.0

// He's no quicker than a person, and goes on hauling for this long after a fish leaps.
const reaction_time = 250ms

// With a fish on, he's already paddling for the next one. In a poor wind there's no time to spare.
pub fn steer(trip: Trip) -> Input {
  pool = trip.reef.pools.first_where(it => trip.shoal.left_in(it.water) > 0)?.water
  paddle = pool.map(water => paddle_for(trip, water)) else Vector {}
  if trip.fight is some(fight) { return Input { paddle, reel: play(fight, trip.time) } }
  if pool is none { Input {} } else { Input { paddle, reel: trim(trip) } }
}

fn play(fight: Fight, now: Duration) -> Reel {
  has_seen_leap = fight.leap(now) is not none and fight.leap(now - reaction_time) is not none
  if has_seen_leap { :hold } else { :haul_in }
}

// Follows the main channel to the place from which the lure will reach the pool.
fn paddle_for(trip: Trip, pool: Disc) -> Vector {
  route = trip.reef.main_channel
  canoe = trip.canoe.body
  station = pool.center - polar(trip.wind.angle, casting_distance)
  (here, there) = (nearest(route, canoe.position), nearest(route, station))
  if (there - here).abs() > 3 {
    return (route[here + (there - here).clamp(-3, 3)].center - canoe.position).direction()
  }

  clear_water = Disc { ..route[there], radius: route[there].radius - 4.0 }
  way = clear_water.nearest_to(station) - canoe.position - canoe.velocity
  if way.length() < 1.5 { Vector {} } else { (way / 9.0).at_most(1.0) }
}

fn nearest(route: [Disc], place: Vector) -> Int {
  var best = 0
  for i, water in route {
    if water.center.distance_to(place) < route[best].center.distance_to(place) { best = i }
  }

  best
}

// Keeps the lure line stretched just enough for quick, low skips. He waits out the worst gusts
// and lulls, rather than chase them with the reel.
fn trim(trip: Trip) -> Reel {
  stretch = trip.rig.kite.position.z - trip.rig.lure_line().length
  if stretch < 1.3 and trip.rig.line_out < 46.0 {
    :let_out
  } else if stretch > 2.1 and trip.rig.line_out > 35.0 {
    :haul_in
  } else {
    :hold
  }
}
