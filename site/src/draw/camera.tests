import ../rules/pilot
import ../rules/reefs
import ../rules/trip { Input }

test "a pixel leads back to the water that was drawn there" {
  view_of_start = Camera(Trip(reefs.all[0], 1), 1280.0, 800.0)
  place = Vector { x: -70.0, y: 31.0 }
  expect view_of_start.water_at(view_of_start.project(place)).distance_to(place) < 1e-9
}

test "the canoe, the kite and the lure stay on the screen for a whole trip" {
  var outing = Trip(reefs.all[each(0..3)], 1)
  while outing.ending is none {
    outing.advance(pilot.steer(outing))
    now = outing.fix()
    for screen in [Camera(outing, 1280.0, 800.0), Camera(outing, 390.0, 800.0)] {
      expect [now.canoe, now.kite, now.lure].all(place => screen.sees(place, 0.0))
    }
  }
}

test "a lure that streams out behind a hauled kite stays on an upright phone's screen" {
  var outing = Trip(reefs.all[1], 1)
  while outing.time < 12s { outing.advance(Input { reel: :let_out }) }
  while outing.time < 25s {
    outing.advance(Input { paddle: Vector { x: 1.0 }, reel: :haul_in })
    expect Camera(outing, 390.0, 800.0).sees(outing.fix().lure, 0.0)
  }
}
