import math
import page { Rect }
import ./draw/camera { Camera }
import ./draw/clearance
import ./rules/pilot
import ./rules/reefs
import ./rules/rig { Reel }
import ./rules/trip { Input, Trip }
import ./rules/vector { Vector, polar, up }

const frame = 50ms

type Pixels = Int where 200 <= it <= 4000
type Percent = Int where 0 <= it <= 75

// Five seconds of holding the same controls.
data Move { reel: Reel, east: i8, south: i8 }

// The canoe's bow and stern, the kite's top and foot, and the middles of all three.
fn landmarks(outing: Trip) -> [Vector; 7] {
  (now, bow) = (outing.fix(), polar(outing.canoe.heading, 4.1))
  [
    now.canoe, now.canoe + bow, now.canoe - bow,
    now.kite, now.kite + up(3.5), now.kite - up(3.0),
    now.lure,
  ]
}

fn is_within(margin: F64, box: Rect, pixel: Vector) -> Bool {
  box.x - margin <= pixel.x <= box.x + box.width + margin
    and box.y - margin <= pixel.y <= box.y + box.height + margin
}

test "however it's played, a map anywhere in any window hides nothing, and doesn't flicker" (
  seed: u16,
  moves: [Move; 4],
  width: Pixels,
  height: Pixels,
  left: Percent,
  top: Percent,
) {
  set_time_limit(120s)
  (across, down) = (F64(width) / 100.0, F64(height) / 100.0)
  box = Rect {
    x: F64(left) * across,
    y: F64(top) * down,
    width: 25.0 * across,
    height: 25.0 * down,
  }

  var outing = Trip(reefs.all[seed % 3], seed), fading = Fade()
  var last_near = -1m, last_dimmed = -1m
  for move in moves {
    paddle = Vector { x: F64(move.east), y: F64(move.south) } / 16.0
    for _ in 0..5s / frame {
      for _ in 0..5 { outing.advance(Input { paddle, reel: move.reel }) }
      (lens, was) = (Camera(outing, F64(width), F64(height)), fading.opacity())
      fading.advance(clearance.around(box, lens, outing), frame)

      pixels = landmarks(outing).map(place => lens.project(place))
      if pixels.any(pixel => is_within(0.0, box, pixel)) { expect fading.opacity() <= 0.15 }
      if pixels.any(pixel => is_within(12.0 * lens.scale, box, pixel)) { last_near = outing.time }
      if outing.time - last_near >= 1.25s { expect fading.opacity() == 0.92 }
      if fading.opacity() < was { last_dimmed = outing.time }
      if fading.opacity() > was { expect outing.time - last_dimmed >= 750ms }
    }
  }
}

test "a kite that weaves at the map's edge, or a lure that skips there, fades it just once" {
  (period, swing) = each((5.7, 1.2), (0.8, 3.0))
  var fading = Fade()
  for i in 0..1m / frame {
    was = fading.opacity()
    fading.advance(2.0 + swing * (F64(i) * 0.05 / period * math.tau).sin(), frame)
    expect fading.opacity() <= was
  }

  expect fading.opacity() == 0.15
}

test "the map gives way to the tail of a fish that has the lure" {
  var outing = Trip(reefs.all[0], 1)
  while outing.fight is none { outing.advance(pilot.steer(outing)) }
  (now, lens) = (outing.fix(), Camera(outing, 1280.0, 800.0))
  tail = lens.project(now.lure + (now.lure - now.canoe).direction() * 4.0)
  expect clearance.around(Rect { x: tail.x, y: tail.y, width: 1.0, height: 1.0 }, lens, outing)
    <= 0.0
}
