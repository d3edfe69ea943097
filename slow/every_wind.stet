// Has the pilot fish each reef in every wind that a trip can have, and fails if he leaves a fish.
// It takes three minutes of one core, which is too long for the gate.
//
//     stet build slow/every_wind.stet && tmp/every_wind
import parallel
import /site/src/rules/pilot
import /site/src/rules/reef { Reef }
import /site/src/rules/reefs
import /site/src/rules/trip { Trip }

// A seed's last three digits choose the wind.
const winds = 1000

// How long the trip took, or none if a fish was left.
fn time_to_clear(waters: Reef, seed: Int) -> Duration? {
  var outing = Trip(waters, seed)
  while outing.ending is none { outing.advance(pilot.steer(outing)) }
  if outing.shoal.landings.size == outing.shoal.fish.size { outing.time } else { none }
}

fn main() -> u8 {
  var failures = 0
  for waters in reefs.all {
    times = parallel.filled_by(winds, seed => time_to_clear(waters, seed))
    for seed, time in times {
      if time is not none { continue }
      Console.print("{waters.name}: a fish was left with seed {seed}")
      failures += 1
    }

    if times.filter_map(time => time).max() is some(longest) {
      Console.print("{waters.name}: the slowest clean sweep took {longest}")
    }
  }

  if failures == 0 { 0 } else { 1 }
}
