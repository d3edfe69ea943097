import ../rules/pilot
import ../rules/reefs
import ../rules/rig { Reel }
import ../rules/trip { Input }

test "a pixel leads back to the water that was drawn there" {
  view_of_start = Camera(Trip(reefs.all[0], 1), 1280.0, 800.0)
  place = Vector { x: -70.0, y: 31.0 }
  expect view_of_start.water_at(view_of_start.project(place)).distance_to(place) < 1e-9
}

test "the canoe, the kite and the lure stay on the screen for a whole trip" {
  var outing = Trip(reefs.all[each(0..3)], 1)
  while outing.ending is none {
    outing.advance(pilot.steer(outing))
    now = outing.fix()
    for screen in [Camera(outing, 1280.0, 800.0), Camera(outing, 390.0, 800.0)] {
      expect [now.canoe, now.kite, now.lure].all(place => screen.sees(place, 0.0))
    }
  }
}

test "a lure that streams out behind a hauled kite stays on an upright phone's screen" {
  var outing = Trip(reefs.all[1], 1)
  while outing.time < 12s { outing.advance(Input { reel: :let_out }) }
  while outing.time < 25s {
    outing.advance(Input { paddle: Vector { x: 1.0 }, reel: :haul_in })
    expect Camera(outing, 390.0, 800.0).sees(outing.fix().lure, 0.0)
  }
}

type Pixels = Int where 200 <= it <= 4000

// Six seconds of holding the same controls.
data Move { reel: Reel, east: i8, south: i8 }

test "however it's played, all three are 2 m or more inside a window of any shape" (
  seed: u16,
  moves: [Move; 4],
  width: Pixels,
  height: Pixels,
) {
  set_time_limit(120s)
  var outing = Trip(reefs.all[seed % 3], seed)
  for move in moves {
    paddle = Vector { x: F64(move.east), y: F64(move.south) } / 16.0
    for _ in 0..30 {
      for _ in 0..20 { outing.advance(Input { paddle, reel: move.reel }) }
      (now, screen) = (outing.fix(), Camera(outing, F64(width), F64(height)))
      expect [now.canoe, now.kite, now.lure].all(place => screen.sees(place, -2.0))
    }
  }
}
