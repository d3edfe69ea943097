// How near the canoe, the kite and the lure are painted to something that's laid over the sea.
import page { Rect }
import ../rules/trip { Trip }
import ../rules/vector { Vector }
import ./boat
import ./camera { Camera }
import ./needlefish
import ./tackle

// The gap between a box on the screen and the nearest of the three, in meters as they look there.
// It's 0 or less if the box covers any part of one.
pub fn around(box: Rect, lens: Camera, outing: Trip) -> F64 {
  now = outing.fix()

  // A lure that's been taken is painted as its fish.
  at_lure = outing.fight.map(fight => needlefish.painted_length(outing.shoal.fish[fight.fish]))
  var least = min(
    pixels_to(box, lens.project(now.canoe)) / lens.scale - boat.reach,
    pixels_to(box, lens.project(now.lure)) / lens.scale - (at_lure else tackle.lure_reach),
  )

  for part in tackle.kite_cover(outing) {
    pixel = lens.project(now.kite) + part.center * lens.scale
    least = min(least, pixels_to(box, pixel) / lens.scale - part.radius)
  }

  least
}

fn pixels_to(box: Rect, pixel: Vector) -> F64 {
  pixel.distance_to(Vector {
    x: pixel.x.clamp(box.x, box.x + box.width),
    y: pixel.y.clamp(box.y, box.y + box.height),
  })
}
