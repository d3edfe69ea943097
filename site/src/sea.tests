import test_tabs { BrowserTab, TestColor, css, open_blank_tab, open_tab, wait }
import ./rules/pilot
import ./rules/reefs
import ./rules/trip { Trip }
import ./rules/vector { Vector }

with test_tabs

// The color at a place in the world, while the canoe is still near its start.
fn color_of(tab: BrowserTab, place: Vector) -> TestColor {
  pixel = Camera(Trip(reefs.all[0], 1), 1280.0, 800.0).project(place)

  // The picture is 200 pixels to the right, to clear the first screen's card.
  tab.color_at(css("#sea"), pixel.x + 200.0, pixel.y)
}

test "the pool, the channel and the island are painted where the rules have them" {
  tab = open_tab("/")
  wait(50ms)
  pool = color_of(tab, Vector { x: -54.0, y: 14.0 })
  channel = color_of(tab, Vector { x: -88.0, y: 14.0 })
  island = color_of(tab, Vector { x: -116.0, y: 43.0 })
  expect pool.b > pool.g and pool.g < 120
  expect channel.b > channel.g > 130
  expect island.g > island.b + 20
}

test "the canoe is painted on the water, and the kite above it" {
  tab = open_tab("/")
  wait(50ms)
  start = Trip(reefs.all[0], 1).fix()
  hull = color_of(tab, start.canoe + Vector { x: 0.3, y: -2.2 })
  kite = color_of(tab, start.kite + Vector { x: 0.6 })
  expect hull.r > hull.g > hull.b and hull.g < 100
  expect kite.r > 200 and kite.b < 100
}

test "each fish of the first pool is painted where it swims" {
  tab = open_tab("/")
  wait(50ms)
  var outing = Trip(reefs.all[0], 1)
  outing.advance(trip.Input {})
  for one in outing.shoal.fish[..2] {
    // A fish's position is the tip of its beak, which is thinner than a pixel.
    back = one.body.position - one.body.velocity.direction() * 2.2
    expect color_of(tab, back).g > 130
  }
}

// Whether something white runs along the way between two places, give or take a taut line's sag.
fn is_strung(tab: BrowserTab, lens: Camera, from: Vector, to: Vector) -> Bool {
  (start, way) = (lens.project(from), lens.project(to) - lens.project(from))
  across = Vector { x: -way.y, y: way.x }.direction()

  // The kite, the lure and the canoe hide the ends.
  for share in [0.4, 0.55, 0.7] {
    var is_found = false
    for step in -24..=24 {
      pixel = start + way * share + across * (F64(step) / 2.0)
      color = tab.color_at(css("#sea"), pixel.x + 200.0, pixel.y)
      if color.r > 220 and color.g > 220 and color.b > 220 { is_found = true }
    }

    if not is_found { return false }
  }

  true
}

test "one line is painted from the hand to the kite, and one from the kite to the lure" {
  set_time_limit(5m)
  tab = open_blank_tab()
  tab.visit("/")
  tab.set_frame_rate(4)
  wait(9.75s)

  // On a sharp screen, a line is wide enough to fill some pixels with white.
  tab.resize(1280, 800, pixel_ratio: 2.0)
  wait(250ms)

  // The first screen shows the pilot's trip, which starts a frame late.
  var outing = Trip(reefs.all[0], 1)
  while outing.time < 9.75s { outing.advance(pilot.steer(outing)) }
  (now, hand) = (outing.fix(), outing.canoe.hand().position)
  lens = Camera(outing, 1280.0, 800.0)
  expect is_strung(tab, lens, hand, now.kite) and is_strung(tab, lens, now.kite, now.lure)
  expect not is_strung(tab, lens, hand, now.lure)
}
