import test_tabs { BoundingBox, BrowserTab, css, wait }
import ./helpers { center_of, open_game, points_of, store_best, text_of }
import ./rules/reefs
import ./rules/trip { Trip }

with test_tabs

const picture = css("figure svg[role=img]")

fn gap(box: BoundingBox, disc: BoundingBox) -> F64 {
  middle = Vector { x: disc.x + disc.width / 2.0, y: disc.y + disc.height / 2.0 }
  nearest = Vector {
    x: middle.x.clamp(box.x, box.x + box.width),
    y: middle.y.clamp(box.y, box.y + box.height),
  }

  middle.distance_to(nearest) - disc.width / 2.0
}

// These are the browser's own measures. A word's box has a little room around its letters.
fn expect_readable(tab: BrowserTab, fish: Int) {
  edges = tab.bounding_box(picture)
  names = tab.bounding_boxes(css(".pool-name text"))
  numbers = tab.bounding_boxes(css(".strike text"))
  discs = tab.bounding_boxes(css(".strike circle"))
  expect names.size == 5 and numbers.size == fish
  for box in names + numbers {
    expect 12.0 <= box.height <= 18.0
    expect edges.x <= box.x and box.x + box.width <= edges.x + edges.width
  }

  for i, name in names {
    expect not names[..i].any(other => name.overlaps(other))
    expect discs.all(disc => gap(name, disc) > -2.0)
  }

  for i, number in numbers {
    for j, disc in discs { expect i == j or gap(number, disc) > -2.0 }
  }
}

test "on a phone, the chart's names and numbers can be read without zooming" {
  set_time_limit(5m)
  waters = reefs.all[each(0..3)]
  outing = helpers.piloted(waters: waters).outing
  tab = open_game()
  store_best(tab, Record(outing))
  tab.click(waters.name)
  tab.click("See your best")
  wait(400ms)
  expect_readable(tab, outing.shoal.fish.size)

  // Zooming in uncovers the paths below them.
  tab.click("Zoom in")
  wait(1s)
  expect_readable(tab, outing.shoal.fish.size)
}

// Races a ghost for ten seconds without touching anything.
fn race_home(ghost_record: Record) -> BrowserTab {
  tab = helpers.race(ghost_record)
  wait(10s)
  helpers.head_home(tab)
  tab
}

test "a race's chart has the whole of the ghost's paths, and the slider and figures are the player's" {
  set_time_limit(5m)
  a = helpers.trip_a()
  tab = race_home(a)
  for traveler in Traveler.all {
    expect points_of(tab, "#ghost-paths .of-{traveler.name}") == map.points(traveler.path(a.track))
  }

  alone = helpers.left_alone(until: 10s)
  expect points_of(tab, "#paths .of-kite") == map.points(Traveler.kite.path(alone.track))
  expect tab.texts(css("#distances li"))
    == Traveler.all.map(traveler => "{traveler.title} {traveler.meters(alone.track)} m")
  expect text_of(tab, "#gaits li") == "Sinking 0:10 Skipping 0:00 Flying 0:00 Fish on 0:00"
  expect tab.count(css(".strike")) == 0 and tab.attribute("Retrace the trip", "max") == "40"
  for moment in [40, 20] {
    tab.type("Retrace the trip", "{moment}")
    for traveler in Traveler.all {
      dot = ".now.of-{traveler.name}"
      expect center_of(tab, "#now {dot}") == traveler.place(alone.track[moment]).level()
      expect center_of(tab, "#ghost-now {dot}") == traveler.place(a.track[moment]).level()
    }
  }
}

test "the chart grows to take in a ghost that went out to sea, which leaves when its trip ends" {
  a = helpers.trip_a(until: 30s)
  far = Fix { ..a.track[20], lure: Vector { x: 200.0, y: -130.0 } }
  tab = race_home(Record { ..a, track: a.track[..20] + [far] })
  expect tab.attribute(picture, "viewBox") == "-165 -134 369 244"
  for (moment, ghosts) in [("20", 1), ("21", 0)] {
    tab.type("Retrace the trip", moment)
    expect tab.count(css("#ghost-now")) == ghosts
  }
}
