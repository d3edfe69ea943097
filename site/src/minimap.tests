import test_tabs { BoundingBox, BrowserTab, becomes_true, css, wait }
import ./helpers { hold, push_off }
import ./draw/camera { Camera }
import ./rules/record { Record }
import ./rules/reefs
import ./rules/trip { Fix, Trip }
import ./rules/vector { Vector }

with test_tabs

const small_map = css(".minimap")

fn opacity(tab: BrowserTab) -> F64 {
  style = tab.attribute(small_map, "style") else panic("no style")
  style.replace(";", "").cut(':').1?.trim().to_float() else panic("no opacity")
}

// Whether the kite's yellow is painted along the west or the south edge of a box.
fn is_kite_at_edge(tab: BrowserTab, box: BoundingBox) -> Bool {
  for step in 0..=12 {
    along = F64(step) / 12.0
    for (x, y) in [(0.0, along), (along, 1.0)] {
      color = tab.color_at(css("#sea"), box.x + box.width * x, box.y + box.height * y)
      if color.r > 240 and color.g > 190 and color.b < 110 { return true }
    }
  }

  false
}

test "the map doesn't hide a kite on a long line, and is as it was once that's hauled in" {
  set_time_limit(5m)
  tab = push_off()
  tab.resize(1280, 800)
  wait(400ms)
  (box, solid) = (tab.bounding_box(small_map), opacity(tab))
  expect solid == 0.92

  hold(tab, "x", 12s)
  tab.key_down("left")
  var meetings = 0
  for _ in 0..20 {
    wait(400ms)
    if not is_kite_at_edge(tab, box) { continue }
    meetings += 1
    expect opacity(tab) <= 0.15
  }

  expect meetings > 0
  tab.key_up("left")
  tab.key_down("z")
  expect becomes_true(10s, () => helpers.number_in(tab, "#line-out") <= 30.0)
  expect opacity(tab) == solid and tab.bounding_box(small_map) == box
}

test "the map gives way to the canoe when the window shrinks onto it, even during a pause" {
  tab = push_off()
  if each(false, true) { tab.click("Pause") }
  wait(400ms)
  expect opacity(tab) == 0.92
  tab.resize(200, 200)
  wait(200ms)
  expect opacity(tab) == 0.15

  tab.resize(390, 700)
  wait(800ms)
  expect opacity(tab) == 0.15
  wait(600ms)
  expect opacity(tab) == 0.92
}

test "the map doesn't give way to a ghost" {
  tab = push_off()
  box = tab.bounding_box(small_map)

  // This ghost's canoe, kite and lure all rest behind the middle of the map.
  middle = Vector { x: box.x + box.width / 2.0, y: box.y + box.height / 2.0 }
  place = Camera(Trip(reefs.all[0], 3), 390.0, 700.0).water_at(middle)
  a = helpers.trip_a(until: 30s)
  track = a.track.map(fix => Fix { ..fix, canoe: place, kite: place, lure: place })
  helpers.store_best(tab, Record { ..a, track })
  helpers.head_home(tab)
  tab.click("Race your best")
  wait(1s)
  expect helpers.center_of(tab, "#ghost").distance_to(place) < 0.01 and opacity(tab) == 0.92
}
