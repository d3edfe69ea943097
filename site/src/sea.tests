import test_tabs { BrowserTab, TestColor, css, open_blank_tab, open_tab, wait }
import ./draw/tackle
import ./helpers
import ./rules/pilot
import ./rules/reefs
import ./rules/trip { Trip }
import ./rules/vector { Vector, polar, up }

with test_tabs

// Where a place is painted behind the first screen, whose card moves the picture 200 pixels right.
fn pixel_of(outing: Trip, place: Vector) -> Vector {
  Camera(outing, 1280.0, 800.0).project(place) + Vector { x: 200.0 }
}

fn paint_at(tab: BrowserTab, pixel: Vector) -> TestColor {
  tab.color_at(css("#sea"), pixel.x, pixel.y)
}

test "the pool, the channel and the island are painted where the rules have them" {
  tab = open_tab("/")
  wait(50ms)
  start = Trip(reefs.all[0], 1)
  pool = paint_at(tab, pixel_of(start, Vector { x: -54.0, y: 14.0 }))
  channel = paint_at(tab, pixel_of(start, Vector { x: -88.0, y: 14.0 }))
  island = paint_at(tab, pixel_of(start, Vector { x: -116.0, y: 43.0 }))
  expect pool.b > pool.g and pool.g < 120
  expect channel.b > channel.g > 130
  expect island.g > island.b + 20
}

test "the canoe is painted on the water, and the kite above it" {
  tab = open_tab("/")
  wait(50ms)
  start = Trip(reefs.all[0], 1)
  hull = paint_at(tab, pixel_of(start, start.fix().canoe + Vector { x: 0.3, y: -2.2 }))
  kite = paint_at(tab, pixel_of(start, start.fix().kite + Vector { x: 0.6 }))
  expect hull.r > hull.g > hull.b and hull.g < 100
  expect kite.r > 200 and kite.b < 100
}

test "each fish of the first pool is painted where it swims" {
  tab = open_tab("/")
  wait(50ms)
  start = Trip(reefs.all[0], 1)
  var outing = copy start
  outing.advance(trip.Input {})
  for one in outing.shoal.fish[..2] {
    // A fish's position is the tip of its beak, which is thinner than a pixel.
    back = one.body.position - one.body.velocity.direction() * 2.2
    expect paint_at(tab, pixel_of(start, back)).g > 130
  }
}

// The first screen, ten seconds into the pilot's trip, and that trip as it's then painted.
fn first_cast() -> (BrowserTab, Trip) {
  tab = open_blank_tab()
  tab.visit("/")
  tab.set_frame_rate(4)
  wait(9.75s)

  // On a sharp screen, a thin line is wide enough to fill some pixels with its own color.
  tab.resize(1280, 800, pixel_ratio: 2.0)
  wait(250ms)

  var outing = Trip(reefs.all[0], 1)
  while outing.time < 10s { outing.advance(pilot.steer(outing)) }
  (tab, outing)
}

fn is_white(color: TestColor) -> Bool { color.r > 220 and color.g > 220 and color.b > 220 }

// Whether something white runs along the way between two pixels, give or take a taut line's sag.
fn is_strung(tab: BrowserTab, from: Vector, to: Vector) -> Bool {
  way = to - from
  across = Vector { x: -way.y, y: way.x }.direction()

  // The kite, the lure and the canoe hide the ends.
  for share in [0.4, 0.55, 0.7] {
    var is_found = false
    for step in -24..=24 {
      if is_white(paint_at(tab, from + way * share + across * (F64(step) / 2.0))) {
        is_found = true
      }
    }

    if not is_found { return false }
  }

  true
}

test "one line is painted from the hand to the kite, and one from the kite to the lure" {
  set_time_limit(5m)
  (tab, outing) = first_cast()
  hand = pixel_of(outing, outing.canoe.hand().position)
  (kite, lure) = (pixel_of(outing, outing.fix().kite), pixel_of(outing, outing.fix().lure))
  expect is_strung(tab, hand, kite) and is_strung(tab, kite, lure)
  expect not is_strung(tab, hand, lure)

  // The lure is wider than its line.
  for side in [-2.0, 2.0] { expect is_white(paint_at(tab, lure + Vector { x: side })) }
}

// A player judges by these two whether the canoe will scare a pool.
test "the ring of ripples and the edge of a pool are painted at their true sizes" {
  set_time_limit(5m)
  (tab, outing) = first_cast()
  (boat, pool) = (outing.canoe, outing.reef.pools[0].water)
  var on_ring = 0, on_edge = 0
  for i in 0..24 {
    way = polar(F64(i) * 0.26 + 0.1, 1.0)
    ring = paint_at(tab, pixel_of(outing, boat.body.position + way * boat.noise))
    edge = paint_at(tab, pixel_of(outing, pool.center + way * pool.radius))
    if ring.r > 230 and ring.g < 160 and ring.b < 130 { on_ring += 1 }
    if edge.r > 230 and edge.g > 200 and edge.b < 150 { on_edge += 1 }
  }

  // The kite line crosses the ring, and the edge is dashed.
  expect on_ring >= 23 and on_edge >= 8
}

// The small map goes by these discs.
test "the kite's streamer is painted where its cover says" {
  set_time_limit(5m)
  (tab, outing) = first_cast()
  (kite, scale) = (pixel_of(outing, outing.fix().kite), Camera(outing, 1280.0, 800.0).scale)
  tail = tackle.kite_cover(outing).filter(part => part.center.length() > 3.2)
  expect tail.size >= 5
  for part in tail {
    color = paint_at(tab, kite + part.center * scale)
    expect color.r > 230 and color.g < 130 and color.b < 110
  }
}

fn is_ghostly(color: TestColor) -> Bool {
  color.b > 200 and color.r > 200 and color.b > color.g + 8
}

// Whether the ghost's pale violet is painted within a few pixels of one.
fn is_haunted(tab: BrowserTab, pixel: Vector) -> Bool {
  for step in -20..=20 {
    if is_ghostly(paint_at(tab, pixel + polar(0.9, F64(step) * 0.75))) { return true }
  }

  false
}

test "a ghost's canoe, kite and lure are painted where its trip had them, in the player's own view" {
  set_time_limit(5m)
  tab = helpers.race(helpers.trip_a(until: 30s))
  wait(3.6s)
  tab.resize(1280, 800, pixel_ratio: 2.0)
  wait(400ms)

  (then, alone) = (helpers.piloted(until: 4s).outing.fix(), helpers.left_alone(until: 4s))
  lens = Camera(alone, 1280.0, 800.0)
  for place in [then.canoe, then.kite, then.lure] { expect is_haunted(tab, lens.project(place)) }
  for (from, to) in [(then.canoe + up(1.0), then.kite), (then.kite, then.lure)] {
    (middle, way) = (lens.project((from + to) / 2.0), lens.project(to) - lens.project(from))
    var dashes = 0
    for step in 0..22 {
      if is_ghostly(paint_at(tab, middle + way.direction() * F64(step))) { dashes += 1 }
    }

    expect 6 <= dashes <= 16
  }

  // The player's kite is where it would be anyway, and is still yellow.
  kite = paint_at(tab, lens.project(alone.fix().kite + Vector { x: 0.6 }))
  expect kite.r > 200 and kite.b < 100 and not is_haunted(tab, lens.project(alone.fix().canoe))
}
