// What counts toward a best, and which catch sets one.
import test_tabs { becomes_true, css, wait }
import ./helpers {
  Scripted, account, all_stored, bests_shown, both_offers, haul_it_in, head_home, hook_a_keeltail,
  land_a_keeltail, no_bests, offers, open_game, open_tiny_game, open_with_moves_of_a, piloted,
  praise, race, reload, store_best, stored_best, text_of, trip_a, weights,
}
import ./rules/pilot
import ./rules/record { Prize, Record }
import ./rules/reefs
import ./rules/trip { Trip }
import ./script { Script }
import ./words

with test_tabs

test "a landed fish counts toward its reef's best, though a reload abandons the trip" {
  set_time_limit(5m)
  tab = open_tiny_game()
  tab.click("Push off")
  hook_a_keeltail(tab)
  weight = haul_it_in(tab)
  reload(tab)
  expect bests_shown(tab) == ["Best: {weight}", "No catch yet", "No catch yet"]
  expect tab.is_visible("Push off") and tab.browser_messages().is_empty()
}

test "each fish adds to the best, and the trip that set it is praised" {
  set_time_limit(5m)
  tab = open_tiny_game()
  tab.click("Push off")
  hook_a_keeltail(tab)
  _ = haul_it_in(tab)
  tab.key_down("x")
  expect becomes_true(10s, () => helpers.number_in(tab, "#line-out") >= 38.0)
  tab.key_up("x")
  expect becomes_true(1m, () => text_of(tab, ".advice").starts_with("Keeltail on!"))
  _ = haul_it_in(tab)
  expect text_of(tab, "#catch") == "1.0 kg 2 of 9 fish"
  expect tab.stored(:local, "bests") == weights([("Home Lagoon", 1000)])
  head_home(tab)
  expect text_of(tab, "#best") == praise
}

test "a heavier catch becomes its reef's best, and an empty trip doesn't erase it" {
  set_time_limit(5m)
  tab = open_game()
  tab.store(:local, "bests", weights([("Home Lagoon", 300), ("The Braids", 9100)]))
  tab.click("Push off")
  weight = land_a_keeltail(tab)
  head_home(tab)
  expect text_of(tab, "#best") == praise

  time = stored_best(tab).time() else panic("no trip was kept")
  tab.click("Fish again")
  head_home(tab)
  expect text_of(tab, "#best") == "Your best here is {weight} in {words.clock(time)}."
  reload(tab)
  expect bests_shown(tab) == ["Best: {weight}", "Best: 9.1 kg", "No catch yet"]
}

test "a catch that's lighter than the best, or only equals it in more time, doesn't set it" {
  set_time_limit(5m)
  tab = open_tiny_game()
  (best, time) = each(("9.1 kg", ""), ("0.5 kg", " in 0:01"))
  if time == "" {
    tab.store(:local, "bests", weights([("Home Lagoon", 9100)]))
  } else {
    one_fish = trip_a(until: 30s)
    store_best(tab, Record { ..one_fish, prizes: [Prize { ..one_fish.prizes[0], time: 1s }] })
  }

  earlier = all_stored(tab)
  tab.click("Push off")
  hook_a_keeltail(tab)
  expect haul_it_in(tab) == "0.5 kg"
  expect all_stored(tab) == earlier
  head_home(tab)
  expect text_of(tab, "#best") == "Your best here is {best}{time}."
  reload(tab)
  expect bests_shown(tab)[0] == "Best: {best}"
}

test "the next trip's exact tie doesn't set the best, though that trip stays out for longer"
    with Script = Scripted {} {
  set_time_limit(5m)
  tab = open_with_moves_of_a()
  tab.click("Push off")
  wait(30s)
  head_home(tab)
  expect text_of(tab, "#best") == praise

  tab.click("Fish again")
  wait(40s)
  head_home(tab)
  expect text_of(tab, "#outline") == "Home Lagoon, 0:40 on the water"
  expect text_of(tab, "#best") == "Your best here is 0.5 kg in 0:26."
  tab.click("Choose a reef")
  tab.click("See your best")
  expect text_of(tab, "#outline") == "Home Lagoon, 0:30 on the water"
}

test "a best with no trip keeps its weight, has no time, and is set by a catch that equals it"
    with Script = Scripted {} {
  set_time_limit(5m)
  tab = open_with_moves_of_a()
  if each(false, true) {
    store_best(tab, trip_a(until: 26.55s))
    tab.store(:local, "best/Home Lagoon", tab.stored(:local, "best/Home Lagoon")?.first_bytes(900))
  } else {
    tab.store(:local, "bests", weights([("Home Lagoon", 500)]))
  }

  reload(tab)
  expect bests_shown(tab)[0] == "Best: 0.5 kg" and offers(tab).is_empty()
  tab.click("Push off")
  head_home(tab)
  expect text_of(tab, "#best") == "Your best here is 0.5 kg."

  tab.click("Fish again")
  wait(28s)
  head_home(tab)
  expect text_of(tab, "#best") == praise and stored_best(tab).time() == 26.55s
  tab.click("Choose a reef")
  expect offers(tab) == both_offers
}

test "neither the pilot's catch nor a fish on the line counts" {
  set_time_limit(5m)
  var shown = Trip(reefs.all[0], 1)
  while shown.shoal.landings.is_empty() { shown.advance(pilot.steer(shown)) }

  tab = open_tiny_game()
  wait(shown.time + 2s)
  reload(tab)
  expect bests_shown(tab) == no_bests

  tab.click("Push off")
  hook_a_keeltail(tab)
  wait(1s)
  reload(tab)
  expect bests_shown(tab) == no_bests
}

test "the pilot's fish set no best, and nor does one that he hooks for the player to land"
    with Script = Scripted {} {
  set_time_limit(5m)
  tab = open_with_moves_of_a()
  tab.click("Push off")
  tab.press("h")
  wait(52s)
  tab.press("h")
  wait(2s)
  expect text_of(tab, "#catch") == "1.0 kg 2 of 9 fish"
  head_home(tab)
  expect tab.count(css("#best")) == 0 and stored_best(tab).grams == 0
  expect text_of(tab, "#helped")
    == "The pilot fished in this trip, so it doesn't count toward your best."
  reload(tab)
  expect bests_shown(tab)[0] == "No catch yet"
}

test "the pilot doesn't beat a best by being quicker" with Script = Scripted {} {
  set_time_limit(5m)
  tab = race(Record(piloted(delay: 2s, until: 28s).outing))
  earlier = all_stored(tab)
  tab.press("h")
  wait(28s)
  head_home(tab)
  expect text_of(tab, "#best") == "Your best here is 0.5 kg in 0:27." and all_stored(tab) == earlier
}

test "what the player landed before the call is kept, with none of the pilot's fish or paths"
    with Script = Scripted {} {
  set_time_limit(5m)
  tab = open_with_moves_of_a()
  tab.click("Push off")
  wait(30s)
  tab.press("h")
  wait(30s)
  expect stored_best(tab).record == trip_a(until: 26.55s)

  // Even when it has to be saved again.
  tab.store(:local, "best/Home Lagoon", "AAAA")
  wait(400ms)
  expect stored_best(tab).record == trip_a(until: 30s)

  tab.press("h")
  wait(25.6s)
  head_home(tab)
  expect text_of(tab, "#total") == "1.5 kg 3 of 9 fish"
  expect text_of(tab, "#best") == praise
  expect text_of(tab, "#helped")
    == "Only the 0.5 kg that you landed before the pilot fished counts toward your best."
  expect stored_best(tab).record == trip_a(until: 30s)
  expect tab.stored(:local, "bests") == weights([("Home Lagoon", 500)])
}

test "a call costs nothing if it's taken back before he moves, or was made in an earlier trip"
    with Script = Scripted {} {
  set_time_limit(5m)
  tab = open_with_moves_of_a()
  tab.click("Push off")
  tab.press("h")
  wait(1s)
  head_home(tab)
  tab.click("Fish again")
  wait(1s)
  for _ in 0..2 { tab.press("h") }
  wait(27s)
  head_home(tab)
  expect stored_best(tab).record == trip_a(until: 28s) and tab.count(css("#helped")) == 0
}

test "a whole trip that's handed back and forth is the same trip, and still sets no best"
    with Script = Scripted {} {
  set_time_limit(5m)
  tab = open_with_moves_of_a()
  tab.click("Push off")
  for _ in 0..42 {
    wait(7.2s)
    tab.press("h")
  }

  tab.press("h")
  wait(4s)
  expect text_of(tab, "h1") == "Every last fish" and stored_best(tab).grams == 0
  helped = account(tab)

  store_best(tab, trip_a())
  tab.click("Choose a reef")
  tab.click("See your best")
  expect account(tab) == helped
}
