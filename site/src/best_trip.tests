// What "See your best" shows.
import test_tabs { role, wait }
import ./helpers {
  Scripted, account, all_stored, bests_shown, both_offers, offers, open_tiny_game,
  open_with_moves_of_a, praise, reload, store_best, stored_best, text_of, trip_a,
}
import ./rules/record { Prize }
import ./script { Script }

with test_tabs, Script = Scripted {}

test "a trip that ends is kept whole, and can be seen after a reload" {
  set_time_limit(5m)
  tab = open_with_moves_of_a()
  for waters in ["Squall Passage", "The Braids", "Home Lagoon"] {
    tab.click(waters)
    expect offers(tab).is_empty()
  }

  tab.click("Push off")
  wait(306s)
  expect text_of(tab, "#total") == "15.3 kg 9 of 9 fish" and text_of(tab, "#best") == praise
  expect text_of(tab, "#outline") == "Home Lagoon, 5:05 on the water"
  expect stored_best(tab).record == trip_a() and tab.count(role(:alert)) == 0
  at_the_end = account(tab)

  reload(tab)
  expect offers(tab) == both_offers
  tab.click("See your best")
  expect text_of(tab, "h1") == "Your best trip" and text_of(tab, "#best") == "15.3 kg in 5:03"
  expect account(tab) == at_the_end

  tab.click("Choose a reef")
  expect tab.is_focused("See your best")
  tab.click("The Braids")
  expect offers(tab).is_empty()
}

test "a reload leaves the best trip as far as its last landing" {
  set_time_limit(5m)
  tab = open_with_moves_of_a()
  tab.click("Push off")
  wait(60s)
  reload(tab)
  expect bests_shown(tab)[0] == "Best: 1.0 kg" and stored_best(tab).record == trip_a(until: 52.72s)
  tab.click("See your best")
  expect text_of(tab, "#total") == "1.0 kg 2 of 9 fish"
  expect text_of(tab, "#moment") == "Retrace the trip: 0:52"
}

test "looking saves nothing, though the pilot fishes on, and another tab's best doesn't disturb it" {
  set_time_limit(5m)
  tab = open_tiny_game()
  one_fish = trip_a(until: 28s)
  store_best(tab, Record { ..one_fish, prizes: [Prize { ..one_fish.prizes[0], grams: 100 }] })
  earlier = all_stored(tab)
  tab.click("See your best")
  wait(40s)
  expect all_stored(tab) == earlier

  store_best(tab, trip_a(until: 26.55s))
  expect text_of(tab, "#total") == "0.1 kg 1 of 9 fish"
  tab.click("Choose a reef")
  tab.click("See your best")
  expect text_of(tab, "#total") == "0.5 kg 1 of 9 fish"
}
