import ./rules/pilot
import ./rules/reef { Reef }
import ./rules/reefs
import ./rules/trip { Input }
import ./rules/vector { Vector }

// Each thing that's said during a trip's first seconds, in the order that it's first said.
fn heard(which_reef: Int, time: Duration, player: fn(Trip) -> Input) -> List<Text> {
  var outing = Trip(reefs.all[which_reef], 1), said = List<Text>()
  while outing.time < time {
    text = for_trip(outing).text
    if not said.has(text) { said.push(text) }
    outing.advance(player(outing))
  }

  said
}

test "a first fish is talked through from start to finish" {
  lesson: List<Text> = [
    "The lure is sinking. Let out line to raise the kite.",
    "Skipping nicely. Lead the lure northeast, into Children's Pool.",
    "Keeltail following! It wants 4 skips in 8 seconds.",
    "Keeltail on! Haul in.",
    "It's leaping. Let go!",
  ]
  said = heard(0, 27s, pilot.steer)
  expect said.filter(text => lesson.has(text)) == lesson
  expect said[said.size - 1].starts_with("Keeltail landed: 0.")
}

test "a player who heads for a pool is warned before it's too late" {
  said = heard(2, 14s, _ => Input { paddle: Vector { x: 1.0, y: 0.25 } })
  expect said[0] == "The nearest fish are east of the lure, in The Doorstep."
  expect said.filter(text => text.contains("ripples")) == [
    "Keep back! Your ripples are close to The Doorstep.",
    "Your ripples reached The Doorstep. Its fish have fled.",
  ]
}

test "the needle is always in the part of the gauge that names the lure's gait" {
  var outing = Trip(reefs.all[2], 1)
  while outing.time < 2m {
    outing.advance(pilot.steer(outing))
    gait = outing.rig.lure.gait
    expect gait == :taken
      or ["sinking", "skipping", "flying"][needle(outing).to_int_clamped()] == gait.name
  }
}

test "with the line hauled right in, the advice is to let it out, whatever the lure is doing" {
  var outing = Trip(reefs.all[0], 1)
  while outing.time < 20s {
    outing.advance(Input { reel: :haul_in })
    expect outing.time < 2s or for_trip(outing).text.starts_with("Let out line")
  }
}

test "a player who has let out all the line isn't told to let out more" {
  var outing = Trip(reefs.all[2], 1)
  while outing.time < 12s {
    outing.advance(Input { paddle: Vector { x: 1.0 }, reel: :let_out })
    expect outing.rig.line_out < 70.0 or not for_trip(outing).text.contains("Let out")
  }
}

test "a fish that won't strike for the canoe says so, and not that it wants more skips" {
  lagoon = reefs.all[0]
  hounds = Pool { ..lagoon.pools[0], fish: [:houndfish] }
  var outing = Trip(Reef { ..lagoon, pools: [hounds] }, 1), said = Set<Text>()
  while outing.fight is none and outing.time < 1m {
    text = for_trip(outing).text
    if text.contains("following") {
      boat = outing.canoe.body.position
      room = min(boat.distance_to(outing.shoal.fish[0].body.position), outing.lure_distance())
      expect text
        == if room < 34.0 {
          "Houndfish following, but it wants the canoe 34 m away."
        } else {
          "Houndfish following! It wants 8 skips in 8 seconds."
        }

      said.add(text)
    }

    outing.advance(pilot.steer(outing))
  }

  expect said.size == 2
}
