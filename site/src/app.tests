import test_tabs
import ./helpers

test "clicking about at random breaks nothing" with test_tabs {
  set_time_limit(5m)
  helpers.open_game().run_random_steps(40)
}

test "Push off is in sight without scrolling, whichever way a phone is held" with test_tabs {
  (width, height) = each((390, 700), (844, 390), (320, 640))
  tab = helpers.open_game()
  tab.resize(width, height)
  button = tab.bounding_box("Push off")
  expect button.y + button.height < F64(height) - 16.0

  // So are a best's two buttons.
  helpers.store_best(tab, helpers.trip_a(until: 30s))
  for label in ["Push off", "See your best", "Race your best"] {
    box = tab.bounding_box(label)
    expect box.y + box.height < F64(height) - 16.0 and box.x + box.width < F64(width) - 16.0
  }
}
