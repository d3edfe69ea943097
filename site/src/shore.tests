import test_tabs { BoundingBox, css }
import ./helpers

test "Push off is in sight without scrolling, whichever way a phone is held" with test_tabs {
  (width, height) = each((390, 700), (844, 390), (320, 640))
  tab = helpers.open_game()
  tab.resize(width, height)
  button = tab.bounding_box("Push off")
  expect button.y + button.height < F64(height) - 16.0

  // So are a best's two buttons.
  helpers.store_best(tab, helpers.trip_a(until: 30s))
  for label in ["Push off", "See your best", "Race your best"] {
    box = tab.bounding_box(label)
    expect box.y + box.height < F64(height) - 16.0 and box.x + box.width < F64(width) - 16.0
  }
}

fn is_within(inner: BoundingBox, outer: BoundingBox) -> Bool {
  outer.x <= inner.x
    and outer.y <= inner.y
    and inner.x + inner.width <= outer.x + outer.width
    and inner.y + inner.height <= outer.y + outer.height
}

test "at 800x370 with a best saved, the whole of the first screen's card is in sight"
    with test_tabs {
  tab = helpers.open_game()
  helpers.store_best(tab, helpers.trip_a())
  tab.resize(800, 370)
  card = tab.bounding_box(css(".shore"))
  parts = tab.bounding_boxes(css("h1, .instructions li, .reefs, .choices button"))
  expect parts.size == 10
    and is_within(card, BoundingBox { x: 0.0, y: 0.0, width: 800.0, height: 370.0 })
  for i, part in parts {
    expect is_within(part, card) and not parts[..i].any(other => other.overlaps(part))
  }
}

test "the first screen's buttons are whole without scrolling, in a window of any size"
    with test_tabs {
  set_time_limit(5m)
  tab = helpers.open_game(has_touch: each(false, true))
  helpers.store_best(tab, helpers.trip_a(until: 30s))

  // These take in both sides of each size at which shore.css changes.
  for width in [320, 390, 568, 700, 701, 1280] {
    for height in [232, 320, 370, 450, 540, 541, 620, 621, 700] {
      tab.resize(width, height)
      card = tab.bounding_box(css(".shore"))
      expect is_within(card, BoundingBox { x: 0.0, y: 0.0, width: F64(width), height: F64(height) })
      buttons = tab.bounding_boxes(css(".choices button"))
      expect buttons.size == 3 and buttons.all(button => is_within(button, card))
    }
  }

  // Whatever doesn't fit can still be scrolled to.
  tab.resize(568, 232)
  tab.click("The Braids")
  tab.click("Push off")
  expect tab.name_of(css("#sea")).ends_with("The Braids")
}
