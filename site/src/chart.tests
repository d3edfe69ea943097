import test_tabs { BoundingBox, BrowserTab, css, wait }
import ./helpers { Scripted, open_tiny_game, piloted }
import ./rules/vector { Vector }
import ./script { Script }

with test_tabs, Script = Scripted {}

const picture = css("figure svg[role=img]")

fn gap(box: BoundingBox, disc: BoundingBox) -> F64 {
  middle = Vector { x: disc.x + disc.width / 2.0, y: disc.y + disc.height / 2.0 }
  nearest = Vector {
    x: middle.x.clamp(box.x, box.x + box.width),
    y: middle.y.clamp(box.y, box.y + box.height),
  }

  middle.distance_to(nearest) - disc.width / 2.0
}

fn overlap(a: BoundingBox, b: BoundingBox) -> Bool {
  a.x < b.x + b.width and b.x < a.x + a.width and a.y < b.y + b.height and b.y < a.y + a.height
}

// These are the browser's own measures. A word's box has a little room around its letters.
fn expect_readable(tab: BrowserTab, fish: Int) {
  edges = tab.bounding_box(picture)
  names = tab.bounding_boxes(css(".pool-name text"))
  numbers = tab.bounding_boxes(css(".strike text"))
  discs = tab.bounding_boxes(css(".strike circle"))
  expect names.size == 5 and numbers.size == fish
  for box in names + numbers {
    expect 12.0 <= box.height <= 18.0
    expect edges.x <= box.x and box.x + box.width <= edges.x + edges.width
  }

  for i, name in names {
    expect not names[..i].any(other => overlap(name, other))
    expect discs.all(disc => gap(name, disc) > -2.0)
  }

  for i, number in numbers {
    for j, disc in discs { expect i == j or gap(number, disc) > -2.0 }
  }
}

test "on a phone, the chart's names and numbers can be read without zooming" {
  set_time_limit(5m)
  tab = open_tiny_game()
  Script.inputs = piloted().1
  tab.click("Push off")
  wait(306s)
  tab.resize(390, 800)
  wait(400ms)
  expect_readable(tab, 9)

  // Zooming in uncovers the paths below them.
  tab.click("Zoom in")
  wait(1s)
  expect_readable(tab, 9)
}
