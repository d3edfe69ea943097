// What becomes of a best with storage that's full or damaged, and with other tabs.
import test_tabs { BrowserTab, role, wait }
import ./helpers {
  Scripted, all_stored, bests_shown, damaged_weights, haul_it_in, head_home, hook_a_keeltail,
  land_a_keeltail, no_bests, offers, open_game, open_tiny_game, open_with_moves_of_a, piloted,
  praise, reload, store_best, stored_best, text_of, trip_a, weights,
}
import ./script { Script }

with test_tabs

// Full storage

// Fills the browser's real storage, but for this many letters. Once the page has saved a weight,
// Stet takes about 100 of them for itself.
fn leave_room(tab: BrowserTab, letters: Int) {
  used = all_stored(tab).sum(((key, text)) => key.size + (text?.size else 0))
  tab.store(:local, "x", "x".repeat(5 * 1024 * 1024 - used - letters - 1))
}

test "a failed save is told of once the trip is over, and is made when there's room" {
  set_time_limit(5m)
  tab = open_tiny_game()
  tab.set_storage_full(true)
  tab.click("Push off")
  hook_a_keeltail(tab)
  weight = haul_it_in(tab)
  wait(1s)
  expect tab.count(role(:alert)) == 0 and tab.is_visible("Haul in")
  head_home(tab)
  expect text_of(tab, "#best") == praise
  expect tab.texts(role(:alert)) == ["Your bests couldn't be saved on this device."]

  tab.click("Fish again")
  tab.set_storage_full(false)
  head_home(tab)
  expect tab.count(role(:alert)) == 0
  reload(tab)
  expect bests_shown(tab)[0] == "Best: {weight}"
}

test "with room for a weight but not for its trip, the weight is saved" with Script = Scripted {} {
  set_time_limit(5m)
  tab = open_with_moves_of_a()
  store_best(tab, trip_a(until: 52.72s))
  leave_room(tab, 300)
  tab.click("Push off")
  wait(306s)
  expect text_of(tab, "#best") == praise and not tab.is_visible("Race your best")
  expect tab.texts(role(:alert))
    == ["The weight is saved, but this trip couldn't be kept on this device."]

  reload(tab)
  expect bests_shown(tab)[0] == "Best: 15.3 kg" and offers(tab).is_empty()
}

test "a weight takes the room of the trip that it beat, if there's no other"
    with Script = Scripted {} {
  set_time_limit(5m)
  tab = open_with_moves_of_a()
  store_best(tab, trip_a(until: 26.55s))
  leave_room(tab, 0)
  tab.click("Push off")
  wait(54s)
  expect tab.stored(:local, "bests") == weights([("Home Lagoon", 1000)])
}

test "a trip that can't be kept whole is kept as far as its last landing, and says so"
    with Script = Scripted {} {
  set_time_limit(5m)
  tab = open_with_moves_of_a()
  tab.click("Push off")
  wait(30s)
  leave_room(tab, 300)
  head_home(tab)
  expect text_of(tab, "#best") == praise and stored_best(tab).record == trip_a(until: 26.55s)
  expect tab.texts(role(:alert))
    == ["This trip couldn't be kept beyond its last landing on this device."]
}

test "a quicker trip that can't be saved leaves the old one as it was" with Script = Scripted {} {
  set_time_limit(5m)
  tab = open_with_moves_of_a()
  slower = Record(piloted(delay: 2s, until: 28s).outing)
  store_best(tab, slower)
  tab.set_storage_full(true)
  tab.click("Push off")
  wait(28s)
  head_home(tab)
  expect text_of(tab, "#best") == praise and stored_best(tab).record == slower
  expect tab.texts(role(:alert))
    == ["The weight is saved, but this trip couldn't be kept on this device."]
}

// Damage

test "a catch is shown even if what's saved is unreadable, and nothing more can be saved" {
  set_time_limit(5m)
  tab = open_game()
  tab.store(:local, "bests", damaged_weights())
  reload(tab)
  expect bests_shown(tab) == no_bests

  tab.set_storage_full(true)
  tab.click("Push off")
  weight = land_a_keeltail(tab)
  head_home(tab)
  expect text_of(tab, "#total") == "{weight} 1 of 9 fish"
}

test "a best outlasts damage to the saved weights, and a heavier weight that's saved alone has no trip"
    with Script = Scripted {} {
  tab = open_tiny_game()
  store_best(tab, trip_a(until: 52.72s))
  (text, wanted) = each(
    (weights([("Home Lagoon", 1000)]).first_bytes(23), "Your best here is 1.0 kg in 0:52."),
    (weights([("Home Lagoon", 1500)]), "Your best here is 1.5 kg."),
  )
  tab.store(:local, "bests", text)
  reload(tab)
  tab.click("Push off")
  head_home(tab)
  expect text_of(tab, "#best") == wanted
}

test "a catch is saved again if it's lost to damage, or to another tab's save, during the trip" {
  set_time_limit(5m)
  tab = open_tiny_game()
  tab.click("Push off")
  hook_a_keeltail(tab)
  weight = haul_it_in(tab)
  tab.store(:local, "bests", damaged_weights())
  tab.click("Pause")
  tab.store(:local, "bests", weights([("The Braids", 9100)]))
  reload(tab)
  expect bests_shown(tab) == ["Best: {weight}", "Best: 9.1 kg", "No catch yet"]
}

test "a trip that's damaged, or replaced by a slower one, is saved again while it's under way"
    with Script = Scripted {} {
  set_time_limit(5m)
  tab = open_with_moves_of_a()
  tab.click("Push off")
  wait(30s)
  tab.store(:local, "best/Home Lagoon", "AAAA")
  wait(400ms)
  expect stored_best(tab).record == trip_a(until: 26.55s)
  store_best(tab, Record(piloted(delay: 2s, until: 28s).outing))
  wait(400ms)
  expect stored_best(tab).record == trip_a(until: 26.55s)
}

// Other tabs

test "a heavier best that another tab sets during a trip is kept" {
  set_time_limit(5m)
  tab = helpers.push_off()
  _ = land_a_keeltail(tab)
  tab.store(:local, "bests", weights([("Home Lagoon", 900)]), is_heard: false)
  head_home(tab)
  expect text_of(tab, "#best") == "Your best here is 0.9 kg."
  reload(tab)
  expect bests_shown(tab)[0] == "Best: 0.9 kg"
}

test "a quicker trip that this tab never heard of isn't replaced" with Script = Scripted {} {
  set_time_limit(5m)
  tab = open_tiny_game()
  Script.inputs = piloted(delay: 2s).moves
  tab.click("Push off")
  store_best(tab, trip_a(until: 26.55s), is_heard: false)
  wait(29s)
  head_home(tab)
  expect text_of(tab, "#total") == "0.5 kg 1 of 9 fish"
  expect text_of(tab, "#best") == "Your best here is 0.5 kg in 0:26."
  expect stored_best(tab).record == trip_a(until: 26.55s)
}

test "two tabs that fish at once leave the first to a score as the best, and only it is praised"
    with Script = Scripted {} {
  set_time_limit(5m)
  Script.inputs = piloted().moves
  (first, second) = (open_tiny_game(), open_tiny_game())
  first.click("Push off")
  wait(1s)
  second.click("Push off")
  wait(29s)
  head_home(second)
  expect text_of(second, "#best") == "Your best here is 0.5 kg in 0:26."
  head_home(first)
  expect text_of(first, "#best") == praise
  expect stored_best(second).record?.length().seconds() == 30
}
