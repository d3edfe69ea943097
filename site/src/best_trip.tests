import test_tabs { BrowserTab, css, role, wait }
import ./helpers {
  Scripted, account, all_stored, bests_shown, head_home, open_tiny_game, open_with_moves_of_a,
  piloted, reload, store_best, stored_best, text_of, trip_a, weights,
}
import ./rules/record { Prize, Record }
import ./script { Script }

with test_tabs, Script = Scripted {}

const praise = "Your best catch here yet!"
const both_offers: List<Text> = ["See your best", "Race your best"]

// Fills the browser's real storage, but for this many letters. Once the page has saved a weight,
// Stet takes about 100 of them for itself.
fn leave_room(tab: BrowserTab, letters: Int) {
  used = all_stored(tab).sum(((key, text)) => key.size + (text?.size else 0))
  tab.store(:local, "x", "x".repeat(5 * 1024 * 1024 - used - letters - 1))
}

fn offers(tab: BrowserTab) -> List<Text> { tab.texts(css(".choices button"))[1..] }

test "a trip that ends is kept whole, and can be seen after a reload" {
  set_time_limit(5m)
  tab = open_with_moves_of_a()
  for waters in ["Squall Passage", "The Braids", "Home Lagoon"] {
    tab.click(waters)
    expect offers(tab).is_empty()
  }

  tab.click("Push off")
  wait(306s)
  expect text_of(tab, "#total") == "15.3 kg 9 of 9 fish" and text_of(tab, "#best") == praise
  expect text_of(tab, "#outline") == "Home Lagoon, 5:05 on the water"
  expect stored_best(tab).record == trip_a() and tab.count(role(:alert)) == 0
  at_the_end = account(tab)

  reload(tab)
  expect offers(tab) == both_offers
  tab.click("See your best")
  expect text_of(tab, "h1") == "Your best trip" and text_of(tab, "#best") == "15.3 kg in 5:03"
  expect account(tab) == at_the_end

  tab.click("Choose a reef")
  expect tab.is_focused("See your best")
  tab.click("The Braids")
  expect offers(tab).is_empty()
}

test "a reload leaves the best trip as far as its last landing" {
  set_time_limit(5m)
  tab = open_with_moves_of_a()
  tab.click("Push off")
  wait(60s)
  reload(tab)
  expect bests_shown(tab)[0] == "Best: 1.0 kg" and stored_best(tab).record == trip_a(until: 52.72s)
  tab.click("See your best")
  expect text_of(tab, "#total") == "1.0 kg 2 of 9 fish"
  expect text_of(tab, "#moment") == "Retrace the trip: 0:52"
}

test "looking saves nothing, though the pilot fishes on, and another tab's best doesn't disturb it" {
  set_time_limit(5m)
  tab = open_tiny_game()
  one_fish = trip_a(until: 28s)
  store_best(tab, Record { ..one_fish, prizes: [Prize { ..one_fish.prizes[0], grams: 100 }] })
  earlier = all_stored(tab)
  tab.click("See your best")
  wait(40s)
  expect all_stored(tab) == earlier

  store_best(tab, trip_a(until: 26.55s))
  expect text_of(tab, "#total") == "0.1 kg 1 of 9 fish"
  tab.click("Choose a reef")
  tab.click("See your best")
  expect text_of(tab, "#total") == "0.5 kg 1 of 9 fish"
}

test "a best with no trip keeps its weight, has no time, and is set by a catch that equals it" {
  set_time_limit(5m)
  tab = open_with_moves_of_a()
  if each(false, true) {
    store_best(tab, trip_a(until: 26.55s))
    tab.store(:local, "best/Home Lagoon", tab.stored(:local, "best/Home Lagoon")?.first_bytes(900))
  } else {
    tab.store(:local, "bests", weights([("Home Lagoon", 500)]))
  }

  reload(tab)
  expect bests_shown(tab)[0] == "Best: 0.5 kg" and offers(tab).is_empty()
  tab.click("Push off")
  head_home(tab)
  expect text_of(tab, "#best") == "Your best here is 0.5 kg."

  tab.click("Fish again")
  wait(28s)
  head_home(tab)
  expect text_of(tab, "#best") == praise and stored_best(tab).time() == 26.55s
  tab.click("Choose a reef")
  expect offers(tab) == both_offers
}

test "with room for a weight but not for its trip, the weight is saved" {
  set_time_limit(5m)
  tab = open_with_moves_of_a()
  store_best(tab, trip_a(until: 52.72s))
  leave_room(tab, 300)
  tab.click("Push off")
  wait(306s)
  expect text_of(tab, "#best") == praise and not tab.is_visible("Race your best")
  expect tab.texts(role(:alert))
    == ["The weight is saved, but this trip couldn't be kept on this device."]

  reload(tab)
  expect bests_shown(tab)[0] == "Best: 15.3 kg" and offers(tab).is_empty()
}

test "a weight takes the room of the trip that it beat, if there's no other" {
  set_time_limit(5m)
  tab = open_with_moves_of_a()
  store_best(tab, trip_a(until: 26.55s))
  leave_room(tab, 0)
  tab.click("Push off")
  wait(54s)
  expect tab.stored(:local, "bests") == weights([("Home Lagoon", 1000)])
}

test "a trip that can't be kept whole is kept as far as its last landing, and says so" {
  set_time_limit(5m)
  tab = open_with_moves_of_a()
  tab.click("Push off")
  wait(30s)
  leave_room(tab, 300)
  head_home(tab)
  expect text_of(tab, "#best") == praise and stored_best(tab).record == trip_a(until: 26.55s)
  expect tab.texts(role(:alert))
    == ["This trip couldn't be kept beyond its last landing on this device."]
}

test "a quicker trip that can't be saved leaves the old one as it was" {
  set_time_limit(5m)
  tab = open_with_moves_of_a()
  slower = Record(piloted(delay: 2s, until: 28s).outing)
  store_best(tab, slower)
  tab.set_storage_full(true)
  tab.click("Push off")
  wait(28s)
  head_home(tab)
  expect text_of(tab, "#best") == praise and stored_best(tab).record == slower
  expect tab.texts(role(:alert))
    == ["The weight is saved, but this trip couldn't be kept on this device."]
}

test "a trip that's damaged, or replaced by a slower one, is saved again while it's under way" {
  set_time_limit(5m)
  tab = open_with_moves_of_a()
  tab.click("Push off")
  wait(30s)
  tab.store(:local, "best/Home Lagoon", "AAAA")
  wait(400ms)
  expect stored_best(tab).record == trip_a(until: 26.55s)
  store_best(tab, Record(piloted(delay: 2s, until: 28s).outing))
  wait(400ms)
  expect stored_best(tab).record == trip_a(until: 26.55s)
}

test "a quicker trip that this tab never heard of isn't replaced" {
  set_time_limit(5m)
  tab = open_tiny_game()
  Script.inputs = piloted(delay: 2s).moves
  tab.click("Push off")
  store_best(tab, trip_a(until: 26.55s), is_heard: false)
  wait(29s)
  head_home(tab)
  expect text_of(tab, "#total") == "0.5 kg 1 of 9 fish"
  expect text_of(tab, "#best") == "Your best here is 0.5 kg in 0:26."
  expect stored_best(tab).record == trip_a(until: 26.55s)
}

test "a best outlasts damage to the saved weights, and a heavier weight that's saved alone has no trip" {
  tab = open_tiny_game()
  store_best(tab, trip_a(until: 52.72s))
  (saved, wanted) = each(
    (weights([("Home Lagoon", 1000)]).first_bytes(23), "Your best here is 1.0 kg in 0:52."),
    (weights([("Home Lagoon", 1500)]), "Your best here is 1.5 kg."),
  )
  tab.store(:local, "bests", saved)
  reload(tab)
  tab.click("Push off")
  head_home(tab)
  expect text_of(tab, "#best") == wanted
}

test "the next trip's exact tie doesn't set the best, though that trip stays out for longer" {
  set_time_limit(5m)
  tab = open_with_moves_of_a()
  tab.click("Push off")
  wait(30s)
  head_home(tab)
  expect text_of(tab, "#best") == praise

  tab.click("Fish again")
  wait(40s)
  head_home(tab)
  expect text_of(tab, "#outline") == "Home Lagoon, 0:40 on the water"
  expect text_of(tab, "#best") == "Your best here is 0.5 kg in 0:26."
  tab.click("Choose a reef")
  tab.click("See your best")
  expect text_of(tab, "#outline") == "Home Lagoon, 0:30 on the water"
}
