import test_tabs { BrowserTab, becomes_true, css }
import ./helpers { head_home, hold, land_a_keeltail, open_game, text_of }

with test_tabs

// These tests read only words, and a tiny window is much quicker to paint.
fn open_tiny_game() -> BrowserTab {
  tab = open_game()
  tab.resize(120, 120)
  tab
}

fn hook_a_keeltail(tab: BrowserTab) {
  hold(tab, "up", 5.4s)
  hold(tab, "x", 2s)
  expect becomes_true(1m, () => text_of(tab, ".advice").starts_with("Keeltail on!"))
}

// Returns the weight that the page announced, as soon as it has.
fn haul_it_in(tab: BrowserTab) -> Text {
  tab.key_down("z")
  expect becomes_true(1m, () => text_of(tab, ".advice").starts_with("Keeltail landed: "))
  tab.key_up("z")
  "{helpers.number_in(tab, ".advice")} kg"
}

fn bests_after_reload(tab: BrowserTab) -> List<Text> {
  tab.reload()
  tab.set_frame_rate(5)
  tab.texts(css(".reefs small"))
}

test "a landed fish counts toward its reef's best, though a reload abandons the trip" {
  set_time_limit(5m)
  tab = open_tiny_game()
  tab.click("Push off")
  hook_a_keeltail(tab)
  weight = haul_it_in(tab)
  expect bests_after_reload(tab) == ["Best: {weight}", "No catch yet", "No catch yet"]
  expect tab.is_visible("Push off") and tab.browser_messages().is_empty()
}

test "a heavier catch becomes its reef's best, and an empty trip doesn't erase it" {
  set_time_limit(5m)
  tab = open_game()
  tab.store(:local, "bests", `{"grams_by_reef":{"Home Lagoon":300,"The Braids":9100}}`)
  tab.click("Push off")
  weight = land_a_keeltail(tab)
  head_home(tab)
  expect text_of(tab, "#best") == "Your best catch here yet!"

  tab.click("Fish again")
  head_home(tab)
  expect text_of(tab, "#best") == "Your best here is {weight}."
  tab.reload()
  expect tab.texts(css(".reefs small")) == ["Best: {weight}", "Best: 9.1 kg", "No catch yet"]
}

test "a catch is shown even if what's saved is unreadable, and nothing more can be saved" {
  set_time_limit(5m)
  tab = open_game()
  tab.store(:local, "bests", `{"grams_by_reef":{"Home Lagoon":"a lot`)
  tab.reload()
  expect tab.texts(css(".reefs small")) == ["No catch yet", "No catch yet", "No catch yet"]

  tab.set_storage_full(true)
  tab.click("Push off")
  weight = land_a_keeltail(tab)
  head_home(tab)
  expect text_of(tab, "#total") == "{weight} 1 of 9 fish"
}

test "a heavier best that another tab sets during a trip is kept" {
  set_time_limit(5m)
  tab = helpers.push_off()
  _ = land_a_keeltail(tab)
  tab.store(:local, "bests", `{"grams_by_reef":{"Home Lagoon":900}}`, is_heard: false)
  head_home(tab)
  expect text_of(tab, "#best") == "Your best here is 0.9 kg."
  tab.reload()
  expect tab.texts(css(".reefs small"))[0] == "Best: 0.9 kg"
}
