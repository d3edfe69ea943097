import test_tabs { BrowserTab, becomes_true, css, role, wait }
import ./helpers {
  all_stored, bests_shown, damaged_weights, head_home, hold, land_a_keeltail, open_game,
  open_tiny_game, reload, store_best, text_of, weights,
}
import ./words
import ./rules/pilot
import ./rules/record { Prize }
import ./rules/trip { Trip }

with test_tabs

const no_bests: List<Text> = ["No catch yet", "No catch yet", "No catch yet"]

fn hook_a_keeltail(tab: BrowserTab) {
  hold(tab, "up", 5.4s)
  hold(tab, "x", 2s)
  expect becomes_true(1m, () => text_of(tab, ".advice").starts_with("Keeltail on!"))
}

// Returns the weight that the page announced, as soon as it has.
fn haul_it_in(tab: BrowserTab) -> Text {
  tab.key_down("z")
  expect becomes_true(1m, () => text_of(tab, ".advice").starts_with("Keeltail landed: "))
  tab.key_up("z")
  "{helpers.number_in(tab, ".advice")} kg"
}

test "a landed fish counts toward its reef's best, though a reload abandons the trip" {
  set_time_limit(5m)
  tab = open_tiny_game()
  tab.click("Push off")
  hook_a_keeltail(tab)
  weight = haul_it_in(tab)
  reload(tab)
  expect bests_shown(tab) == ["Best: {weight}", "No catch yet", "No catch yet"]
  expect tab.is_visible("Push off") and tab.browser_messages().is_empty()
}

test "each fish adds to the best, and the trip that set it is praised" {
  set_time_limit(5m)
  tab = open_tiny_game()
  tab.click("Push off")
  hook_a_keeltail(tab)
  _ = haul_it_in(tab)
  tab.key_down("x")
  expect becomes_true(10s, () => helpers.number_in(tab, "#line-out") >= 38.0)
  tab.key_up("x")
  expect becomes_true(1m, () => text_of(tab, ".advice").starts_with("Keeltail on!"))
  _ = haul_it_in(tab)
  expect text_of(tab, "#catch") == "1.0 kg 2 of 9 fish"
  expect tab.stored(:local, "bests") == weights([("Home Lagoon", 1000)])
  head_home(tab)
  expect text_of(tab, "#best") == "Your best catch here yet!"
}

test "a catch that's lighter than the best, or only equals it in more time, doesn't set it" {
  set_time_limit(5m)
  tab = open_tiny_game()
  (best, time) = each(("9.1 kg", ""), ("0.5 kg", " in 0:01"))
  if time == "" {
    tab.store(:local, "bests", weights([("Home Lagoon", 9100)]))
  } else {
    one_fish = helpers.trip_a(until: 30s)
    store_best(tab, Record { ..one_fish, prizes: [Prize { ..one_fish.prizes[0], time: 1s }] })
  }

  earlier = all_stored(tab)
  tab.click("Push off")
  hook_a_keeltail(tab)
  expect haul_it_in(tab) == "0.5 kg"
  expect all_stored(tab) == earlier
  head_home(tab)
  expect text_of(tab, "#best") == "Your best here is {best}{time}."
  reload(tab)
  expect bests_shown(tab)[0] == "Best: {best}"
}

test "neither the pilot's catch nor a fish on the line counts" {
  set_time_limit(5m)
  var shown = Trip(reefs.all[0], 1)
  while shown.shoal.landings.is_empty() { shown.advance(pilot.steer(shown)) }

  tab = open_tiny_game()
  wait(shown.time + 2s)
  reload(tab)
  expect bests_shown(tab) == no_bests

  tab.click("Push off")
  hook_a_keeltail(tab)
  wait(1s)
  reload(tab)
  expect bests_shown(tab) == no_bests
}

test "a catch is saved again if it's lost to damage, or to another tab's save, during the trip" {
  set_time_limit(5m)
  tab = open_tiny_game()
  tab.click("Push off")
  hook_a_keeltail(tab)
  weight = haul_it_in(tab)
  tab.store(:local, "bests", damaged_weights())
  tab.click("Pause")
  tab.store(:local, "bests", weights([("The Braids", 9100)]))
  reload(tab)
  expect bests_shown(tab) == ["Best: {weight}", "Best: 9.1 kg", "No catch yet"]
}

test "a failed save is told of once the trip is over, and is made when there's room" {
  set_time_limit(5m)
  tab = open_tiny_game()
  tab.set_storage_full(true)
  tab.click("Push off")
  hook_a_keeltail(tab)
  weight = haul_it_in(tab)
  wait(1s)
  expect tab.count(role(:alert)) == 0 and tab.is_visible("Haul in")
  head_home(tab)
  expect text_of(tab, "#best") == "Your best catch here yet!"
  expect tab.texts(role(:alert)) == ["Your bests couldn't be saved on this device."]

  tab.click("Fish again")
  tab.set_storage_full(false)
  head_home(tab)
  expect tab.count(role(:alert)) == 0
  reload(tab)
  expect bests_shown(tab)[0] == "Best: {weight}"
}

test "a heavier catch becomes its reef's best, and an empty trip doesn't erase it" {
  set_time_limit(5m)
  tab = open_game()
  tab.store(:local, "bests", weights([("Home Lagoon", 300), ("The Braids", 9100)]))
  tab.click("Push off")
  weight = land_a_keeltail(tab)
  head_home(tab)
  expect text_of(tab, "#best") == "Your best catch here yet!"

  time = helpers.stored_best(tab).time() else panic("no trip was kept")
  tab.click("Fish again")
  head_home(tab)
  expect text_of(tab, "#best") == "Your best here is {weight} in {words.clock(time)}."
  reload(tab)
  expect bests_shown(tab) == ["Best: {weight}", "Best: 9.1 kg", "No catch yet"]
}

test "a catch is shown even if what's saved is unreadable, and nothing more can be saved" {
  set_time_limit(5m)
  tab = open_game()
  tab.store(:local, "bests", damaged_weights())
  reload(tab)
  expect bests_shown(tab) == no_bests

  tab.set_storage_full(true)
  tab.click("Push off")
  weight = land_a_keeltail(tab)
  head_home(tab)
  expect text_of(tab, "#total") == "{weight} 1 of 9 fish"
}

test "a heavier best that another tab sets during a trip is kept" {
  set_time_limit(5m)
  tab = helpers.push_off()
  _ = land_a_keeltail(tab)
  tab.store(:local, "bests", weights([("Home Lagoon", 900)]), is_heard: false)
  head_home(tab)
  expect text_of(tab, "#best") == "Your best here is 0.9 kg."
  reload(tab)
  expect bests_shown(tab)[0] == "Best: 0.9 kg"
}
