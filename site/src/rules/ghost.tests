import ../helpers { piloted }
import ./reefs
import ./trip { Trip }

test "at every tick, the ghost is close to where its trip was, and is exactly there at each fix" {
  set_time_limit(120s)
  whole = piloted()
  ghost = Record(whole.outing)
  strikes = whole.outing.events.filter(event => event.what is :strike(_))
  var outing = Trip(reefs.all[0], 3)
  for input in whole.moves {
    outing.advance(input)
    (truth, seen) = (outing.fix(), at(ghost, outing.time) else panic("it left early"))
    expect (seen.canoe - truth.canoe).length() < 0.1 and seen.heading.is_near(truth.heading, 0.35)
    expect (seen.kite - truth.kite).length() < 0.1 and seen.lure.distance_to(truth.lure) < 0.25

    // The ghost's lure rounds off a skip's bounce, and a strike's pull down to the water.
    is_near_strike = strikes.any(strike => strike.time - 500ms < outing.time < strike.time + 500ms)
    expect seen.lure.z.is_near(truth.lure.z, if is_near_strike { 0.6 } else { 0.35 })
    if outing.time.round_down(250ms) == outing.time { expect seen == truth }
  }
}

test "the ghost has no jolt as it passes a fix" {
  ghost = Record(piloted().outing)
  for fix in ghost.track[1..ghost.track.size - 1] {
    (before, after) = (at(ghost, fix.time - 1ms), at(ghost, fix.time + 1ms))
    for traveler in Traveler.all {
      ends = [before, after].map(it => traveler.place(it else panic("it left early")))

      // Its speed changes by less than 0.2 m/s.
      expect (ends[0] + ends[1] - traveler.place(fix) * 2.0).length() < 0.0002
    }
  }
}

test "the ghost leaves when its trip ends" {
  outing = piloted(until: 52.72s).outing
  ghost = Record(outing)
  expect at(ghost, 0s) == outing.track[0] and at(ghost, 52.72s) == outing.fix()
  expect at(ghost, 52.73s) is none
}

test "each of the ghost's fish counts from the tick when it was landed" {
  ghost = Record(piloted().outing)
  expect [0s, 26.54s, 26.55s, 90s, 303.03s, 6m].map(time => grams_by(ghost, time))
    == [0, 0, 500, 1500, 15_300, 15_300]
}

// A heavier catch wins, however long it took.
expect verdict(Score { grams: 600, time: 5m }, Score { grams: 500, time: 1m }) == :won(:grams(100))
