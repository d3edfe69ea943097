// What's marked on the water: the pools' edges and names, and the splash of each event.
import browser
import ../rules/trip { Happening, Trip }
import ../rules/vector { polar }
import ./brush { Pen, foam, point }
import ./camera { Camera }

const splash_time = 1.8s

table splash_size(what: Happening) -> F64 {
  :skip     => 2.4
  :scare(_) => 11.0
  else      => 5.5
}

// A pool's edge turns red when the canoe's ripples are about to reach it.
pub fn paint_pools(pen: Pen, outing: Trip) {
  pen.save()
  pen.set_line_dash([0.7, 0.9])
  for pool in outing.reef.pools {
    if outing.shoal.left_in(pool.water) == 0 { continue }
    (color, width) = if outing.canoe.threatens(pool.water) {
      ("#ff6b4a", 0.45)
    } else {
      ("#ffe27a", 0.16)
    }

    brush.ring(pen, pool.water.center, pool.water.radius, color, width)
  }

  pen.restore()
}

pub fn paint_pool_names(pen: Pen, lens: Camera, outing: Trip) {
  brush.set_lettering(pen, 16, "#fffbea", "rgb(6 48 70 / 0.7)", 4.0)
  for pool in outing.reef.pools {
    if outing.shoal.left_in(pool.water) == 0 { continue }
    below = lens.project(pool.water.center + point(0.0, pool.water.radius))
    brush.write(pen, pool.name, below + point(0.0, 22.0))
  }
}

pub fn paint_splashes(pen: Pen, outing: Trip) {
  for event in outing.events_after(outing.time - splash_time) {
    age = (outing.time - event.time).float_seconds() / splash_time.float_seconds()
    radius = splash_size(event.what) * age.sqrt()
    brush.ring(pen, event.place, radius, foam(1.0 - age), 0.15)
    brush.ring(pen, event.place, radius * 0.6, foam(0.6 - age), 0.1)
    if age > 0.3 { continue }
    for drop in 0..8 {
      spray = polar(F64(drop) * 0.8 + event.place.x, radius * 1.2)
      brush.spot(pen, event.place + spray, (0.3 - age) * 0.8, "white")
    }
  }
}
