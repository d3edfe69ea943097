import test_tabs { BoundingBox, BrowserTab, css, wait }
import ./helpers { open_game, store_best }
import ./rules/pilot
import ./rules/reefs
import ./rules/trip { Trip }

with test_tabs

const picture = css("figure svg[role=img]")

fn gap(box: BoundingBox, disc: BoundingBox) -> F64 {
  middle = Vector { x: disc.x + disc.width / 2.0, y: disc.y + disc.height / 2.0 }
  nearest = Vector {
    x: middle.x.clamp(box.x, box.x + box.width),
    y: middle.y.clamp(box.y, box.y + box.height),
  }

  middle.distance_to(nearest) - disc.width / 2.0
}

fn overlap(a: BoundingBox, b: BoundingBox) -> Bool {
  a.x < b.x + b.width and b.x < a.x + a.width and a.y < b.y + b.height and b.y < a.y + a.height
}

// These are the browser's own measures. A word's box has a little room around its letters.
fn expect_readable(tab: BrowserTab, fish: Int) {
  edges = tab.bounding_box(picture)
  names = tab.bounding_boxes(css(".pool-name text"))
  numbers = tab.bounding_boxes(css(".strike text"))
  discs = tab.bounding_boxes(css(".strike circle"))
  expect names.size == 5 and numbers.size == fish
  for box in names + numbers {
    expect 12.0 <= box.height <= 18.0
    expect edges.x <= box.x and box.x + box.width <= edges.x + edges.width
  }

  for i, name in names {
    expect not names[..i].any(other => overlap(name, other))
    expect discs.all(disc => gap(name, disc) > -2.0)
  }

  for i, number in numbers {
    for j, disc in discs { expect i == j or gap(number, disc) > -2.0 }
  }
}

test "on a phone, the chart's names and numbers can be read without zooming" {
  set_time_limit(5m)
  waters = reefs.all[each(0..3)]
  var outing = Trip(waters, 3)
  while outing.ending is none { outing.advance(pilot.steer(outing)) }
  tab = open_game()
  store_best(tab, Record(outing))
  tab.click(waters.name)
  tab.click("See your best")
  wait(400ms)
  expect_readable(tab, outing.shoal.fish.size)

  // Zooming in uncovers the paths below them.
  tab.click("Zoom in")
  wait(1s)
  expect_readable(tab, outing.shoal.fish.size)
}
