import test_tabs { becomes_true, wait }
import ./helpers { number_in, text_of }

test "clicking about at random breaks nothing" with test_tabs {
  set_time_limit(5m)
  helpers.open_game().run_random_steps(40)
}

test "the README's steps land a first fish" with test_tabs {
  set_time_limit(5m)
  tab = helpers.open_tiny_game()
  tab.click("Push off")
  tab.key_down("up")
  expect becomes_true(6s, () => text_of(tab, "#daylight") == "5:55 to sunset")
  tab.key_up("up")
  tab.key_down("x")
  expect becomes_true(3s, () => number_in(tab, "#line-out") >= 39.0)
  tab.key_up("x")
  expect becomes_true(30s, () => text_of(tab, ".advice") == "Keeltail on! Haul in.")
  for _ in 0..100 {
    match text_of(tab, ".advice") {
      "Keeltail on! Haul in." => helpers.hold(tab, "z", 200ms)
      "It's leaping. Let go!" => wait(200ms)
      else => break
    }
  }

  expect text_of(tab, ".advice").starts_with("Keeltail landed: ")
}
