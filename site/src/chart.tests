import test_tabs { BoundingBox, BrowserTab, css, wait }
import ./helpers { center_of, head_home, hold, open_game, points_of, push_off, store_best, text_of }
import ./rules/reefs
import ./rules/trip { Trip }

with test_tabs

const picture = css("figure svg[role=img]")

fn places_on(tab: BrowserTab, selector: Str) -> List<Vector> {
  points_of(tab, selector).words().list().map(pair => {
    numbers = pair.split(',').list().filter_map(number => number.to_float())
    Vector { x: numbers[0], y: numbers[1] }
  })
}

// The places along a path, as it's drawn on the chart.
fn drawn_path(tab: BrowserTab, name: Str) -> List<Vector> { places_on(tab, ".path.of-{name}") }

test "the chart has each of the three paths, from where it began to where it ended" {
  tab = push_off()
  hold(tab, "up", 6s)
  wait(4.4s)
  last_seen = center_of(tab, "#you")
  head_home(tab)
  expect text_of(tab, "h1") == "Home early"
  expect text_of(tab, "#outline") == "Home Lagoon, 0:10 on the water"

  (canoe, kite, lure) = (drawn_path(tab, "canoe"), drawn_path(tab, "kite"), drawn_path(tab, "lure"))
  expect canoe[0] == Vector { x: -92.0, y: 44.0 }
    and canoe[canoe.size - 1].distance_to(last_seen) < 0.2
  expect kite[0] == Vector { x: -75.1, y: 45.7 } and lure[0] == kite[0]

  // Five seconds in, the canoe has gone farthest north, and the lure least.
  expect canoe[20].y < kite[20].y < lure[20].y
  tab.type("Retrace the trip", "20")
  expect text_of(tab, "#moment") == "Retrace the trip: 0:05"
  expect places_on(tab, ".lines") == [canoe[20], kite[20], lure[20]]

  for i, (name, path) in [("canoe", canoe), ("kite", kite), ("lure", lure)] {
    expect center_of(tab, ".now.of-{name}").distance_to(path[20]) < 0.1
    var length = 0.0
    for at in 1..path.size { length += path[at].distance_to(path[at - 1]) }
    expect helpers.number_in(tab, "#distances li:nth-child({i + 1})").is_near(length, 1.0)
  }
}

// Steers by the small map, with whichever arrow keys point the way.
fn paddle_to(tab: BrowserTab, goal: Vector) {
  for _ in 0..60 {
    way = goal - center_of(tab, "#you")
    if way.length() < 6.0 { return }
    keys = [("left", -way.x), ("right", way.x), ("up", -way.y), ("down", way.y)].filter(
      ((_, along)) => along > way.length() * 0.38
    )
    for (key, _) in keys { tab.key_down(key) }
    wait(1s)
    for (key, _) in keys { tab.key_up(key) }
  }

  panic("the canoe never got there")
}

test "a path that runs far out to sea is all on the chart" {
  set_time_limit(5m)
  tab = push_off()
  tab.set_frame_rate(4)
  tab.resize(200, 400)
  for (x, y) in [(-88.0, -18.0), (-70.0, -50.0), (-38.0, -60.0), (-12.0, -44.0), (-8.0, -12.0)] {
    paddle_to(tab, Vector { x, y })
  }

  for (x, y) in [(56.0, -12.0), (84.0, -8.0), (116.0, -14.0)] { paddle_to(tab, Vector { x, y }) }
  hold(tab, "x", 12s)
  head_home(tab)

  lure = drawn_path(tab, "lure")
  expect lure.any(place => place.x > 170.0)
  box = tab.attribute(picture, "viewBox") else panic("no chart")
  [west, north, width, height] =
    box.words().list().filter_map(number => number.to_float()) else panic("not a box")
  for place in drawn_path(tab, "canoe") + drawn_path(tab, "kite") + lure {
    expect west < place.x < west + width and north < place.y < north + height
  }
}

fn gap(box: BoundingBox, disc: BoundingBox) -> F64 {
  middle = Vector { x: disc.x + disc.width / 2.0, y: disc.y + disc.height / 2.0 }
  nearest = Vector {
    x: middle.x.clamp(box.x, box.x + box.width),
    y: middle.y.clamp(box.y, box.y + box.height),
  }

  middle.distance_to(nearest) - disc.width / 2.0
}

// These are the browser's own measures. A word's box has a little room around its letters.
fn expect_readable(tab: BrowserTab, fish: Int) {
  edges = tab.bounding_box(picture)
  names = tab.bounding_boxes(css(".pool-name text"))
  numbers = tab.bounding_boxes(css(".strike text"))
  discs = tab.bounding_boxes(css(".strike circle"))
  expect names.size == 5 and numbers.size == fish
  for box in names + numbers {
    expect 12.0 <= box.height <= 18.0
    expect edges.x <= box.x and box.x + box.width <= edges.x + edges.width
  }

  for i, name in names {
    expect not names[..i].any(other => name.overlaps(other))
    expect discs.all(disc => gap(name, disc) > -2.0)
  }

  for i, number in numbers {
    for j, disc in discs { expect i == j or gap(number, disc) > -2.0 }
  }
}

test "on a phone, the chart's names and numbers can be read without zooming" {
  set_time_limit(5m)
  waters = reefs.all[each(0..3)]
  outing = helpers.piloted(waters: waters).outing
  tab = open_game()
  store_best(tab, Record(outing))
  tab.click(waters.name)
  tab.click("See your best")
  wait(400ms)
  expect_readable(tab, outing.shoal.fish.size)

  // Zooming in uncovers the paths below them.
  tab.click("Zoom in")
  wait(1s)
  expect_readable(tab, outing.shoal.fish.size)
}

// Races a ghost for ten seconds without touching anything.
fn race_home(ghost_record: Record) -> BrowserTab {
  tab = helpers.race(ghost_record)
  wait(10s)
  head_home(tab)
  tab
}

test "a race's chart has the whole of the ghost's paths, and the slider and figures are the player's" {
  set_time_limit(5m)
  a = helpers.trip_a()
  tab = race_home(a)
  for traveler in Traveler.all {
    expect points_of(tab, "#ghost-paths .of-{traveler.name}") == map.points(traveler.path(a.track))
  }

  alone = helpers.left_alone(until: 10s)
  expect points_of(tab, "#paths .of-kite") == map.points(Traveler.kite.path(alone.track))
  expect tab.texts(css("#distances li"))
    == Traveler.all.map(traveler => "{traveler.title} {traveler.meters(alone.track)} m")
  expect text_of(tab, "#gaits li") == "Sinking 0:10 Skipping 0:00 Flying 0:00 Fish on 0:00"
  expect tab.count(css(".strike")) == 0 and tab.attribute("Retrace the trip", "max") == "40"
  for moment in [40, 20] {
    tab.type("Retrace the trip", "{moment}")
    for traveler in Traveler.all {
      dot = ".now.of-{traveler.name}"
      expect center_of(tab, "#now {dot}") == traveler.place(alone.track[moment]).level()
      expect center_of(tab, "#ghost-now {dot}") == traveler.place(a.track[moment]).level()
    }
  }
}

test "the chart grows to take in a ghost that went out to sea, which leaves when its trip ends" {
  a = helpers.trip_a(until: 30s)
  far = Fix { ..a.track[20], lure: Vector { x: 200.0, y: -130.0 } }
  tab = race_home(Record { ..a, track: a.track[..20] + [far] })
  expect tab.attribute(picture, "viewBox") == "-165 -134 369 244"
  for (moment, ghosts) in [("20", 1), ("21", 0)] {
    tab.type("Retrace the trip", moment)
    expect tab.count(css("#ghost-now")) == ghosts
  }
}
