// What becomes of a reef's best when the pilot has a hand in a trip.
import test_tabs { BrowserTab, css, wait }
import ./helpers {
  Scripted, account, all_stored, bests_shown, head_home, open_with_moves_of_a, piloted, race,
  reload, stored_best, text_of, trip_a, weights,
}
import ./rules/record { Record }
import ./script { Script }

with test_tabs, Script = Scripted {}

test "the pilot's fish set no best, and nor does one that he hooks for the player to land" {
  set_time_limit(5m)
  tab = open_with_moves_of_a()
  tab.click("Push off")
  tab.press("h")
  wait(52s)
  tab.press("h")
  wait(2s)
  expect text_of(tab, "#catch") == "1.0 kg 2 of 9 fish"
  head_home(tab)
  expect tab.count(css("#best")) == 0 and stored_best(tab).grams == 0
  expect text_of(tab, "#helped")
    == "The pilot fished in this trip, so it doesn't count toward your best."
  reload(tab)
  expect bests_shown(tab)[0] == "No catch yet"
}

test "the pilot doesn't beat a best by being quicker" {
  set_time_limit(5m)
  tab = race(Record(piloted(delay: 2s, until: 28s).outing))
  earlier = all_stored(tab)
  tab.press("h")
  wait(28s)
  head_home(tab)
  expect text_of(tab, "#best") == "Your best here is 0.5 kg in 0:27." and all_stored(tab) == earlier
}

test "what the player landed before the call is kept, with none of the pilot's fish or paths" {
  set_time_limit(5m)
  tab = open_with_moves_of_a()
  tab.click("Push off")
  wait(30s)
  tab.press("h")
  wait(30s)
  expect stored_best(tab).record == trip_a(until: 26.55s)

  // Even when it has to be saved again.
  tab.store(:local, "best/Home Lagoon", "AAAA")
  wait(400ms)
  expect stored_best(tab).record == trip_a(until: 30s)

  tab.press("h")
  wait(25.6s)
  head_home(tab)
  expect text_of(tab, "#total") == "1.5 kg 3 of 9 fish"
  expect text_of(tab, "#best") == "Your best catch here yet!"
  expect text_of(tab, "#helped")
    == "Only the 0.5 kg that you landed before the pilot fished counts toward your best."
  expect stored_best(tab).record == trip_a(until: 30s)
  expect tab.stored(:local, "bests") == weights([("Home Lagoon", 500)])
}

test "a call costs nothing if it's taken back before he moves, or was made in an earlier trip" {
  set_time_limit(5m)
  tab = open_with_moves_of_a()
  tab.click("Push off")
  tab.press("h")
  wait(1s)
  head_home(tab)
  tab.click("Fish again")
  wait(1s)
  for _ in 0..2 { tab.press("h") }
  wait(27s)
  head_home(tab)
  expect stored_best(tab).record == trip_a(until: 28s) and tab.count(css("#helped")) == 0
}

test "a whole trip that's handed back and forth is the same trip, and still sets no best" {
  set_time_limit(5m)
  tab = open_with_moves_of_a()
  tab.click("Push off")
  for _ in 0..42 {
    wait(7.2s)
    tab.press("h")
  }

  tab.press("h")
  wait(4s)
  expect text_of(tab, "h1") == "Every last fish" and stored_best(tab).grams == 0
  helped = account(tab)

  helpers.store_best(tab, trip_a())
  tab.click("Choose a reef")
  tab.click("See your best")
  expect account(tab) == helped
}
