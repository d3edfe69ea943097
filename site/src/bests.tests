import test_tabs { BrowserTab, becomes_true, css, role, wait }
import ./helpers { head_home, hold, land_a_keeltail, open_game, text_of }
import ./rules/pilot
import ./rules/reefs
import ./rules/trip { Trip }

with test_tabs

const no_bests: List<Text> = ["No catch yet", "No catch yet", "No catch yet"]

// These tests read only words, and a tiny window is much quicker to paint.
fn open_tiny_game() -> BrowserTab {
  tab = open_game()
  tab.resize(120, 120)
  tab
}

fn hook_a_keeltail(tab: BrowserTab) {
  hold(tab, "up", 5.4s)
  hold(tab, "x", 2s)
  expect becomes_true(1m, () => text_of(tab, ".advice").starts_with("Keeltail on!"))
}

// Returns the weight that the page announced, as soon as it has.
fn haul_it_in(tab: BrowserTab) -> Text {
  tab.key_down("z")
  expect becomes_true(1m, () => text_of(tab, ".advice").starts_with("Keeltail landed: "))
  tab.key_up("z")
  "{helpers.number_in(tab, ".advice")} kg"
}

fn bests_after_reload(tab: BrowserTab) -> List<Text> {
  tab.reload()
  tab.set_frame_rate(5)
  tab.texts(css(".reefs small"))
}

test "a landed fish counts toward its reef's best, though a reload abandons the trip" {
  set_time_limit(5m)
  tab = open_tiny_game()
  tab.click("Push off")
  hook_a_keeltail(tab)
  weight = haul_it_in(tab)
  expect bests_after_reload(tab) == ["Best: {weight}", "No catch yet", "No catch yet"]
  expect tab.is_visible("Push off") and tab.browser_messages().is_empty()
}

test "each fish adds to the best, and the trip that set it is praised" {
  set_time_limit(5m)
  tab = open_tiny_game()
  tab.click("Push off")
  hook_a_keeltail(tab)
  _ = haul_it_in(tab)
  tab.key_down("x")
  expect becomes_true(10s, () => helpers.number_in(tab, "#line-out") >= 38.0)
  tab.key_up("x")
  expect becomes_true(1m, () => text_of(tab, ".advice").starts_with("Keeltail on!"))
  _ = haul_it_in(tab)
  expect text_of(tab, "#catch") == "1.0 kg 2 of 9 fish"
  expect tab.stored(:local, "bests") == `{"grams_by_reef":{"Home Lagoon":1000}}`
  head_home(tab)
  expect text_of(tab, "#best") == "Your best catch here yet!"
}

test "a catch that's lighter than the best, or only equals it, doesn't set it" {
  set_time_limit(5m)
  (grams, best) = each((9100, "9.1 kg"), (500, "0.5 kg"))
  tab = open_tiny_game()
  earlier = json.encode(Bests { grams_by_reef: Map.of([grams], it => ("Home Lagoon", it)) })
  tab.store(:local, "bests", earlier)
  tab.click("Push off")
  hook_a_keeltail(tab)
  expect haul_it_in(tab) == "0.5 kg"
  expect tab.stored(:local, "bests") == earlier
  head_home(tab)
  expect text_of(tab, "#best") == "Your best here is {best}."
  expect bests_after_reload(tab)[0] == "Best: {best}"
}

test "neither the pilot's catch nor a fish on the line counts" {
  set_time_limit(5m)
  var shown = Trip(reefs.all[0], 1)
  while shown.shoal.landings.is_empty() { shown.advance(pilot.steer(shown)) }

  tab = open_tiny_game()
  wait(shown.time + 2s)
  expect bests_after_reload(tab) == no_bests

  tab.click("Push off")
  hook_a_keeltail(tab)
  wait(1s)
  expect bests_after_reload(tab) == no_bests
}

test "a catch is saved again if it's lost to damage, or to another tab's save, during the trip" {
  set_time_limit(5m)
  tab = open_tiny_game()
  tab.click("Push off")
  hook_a_keeltail(tab)
  weight = haul_it_in(tab)
  tab.store(:local, "bests", `{"grams_by_reef":{"Home Lagoon":"a lot`)
  tab.click("Pause")
  tab.store(:local, "bests", `{"grams_by_reef":{"The Braids":9100}}`)
  expect bests_after_reload(tab) == ["Best: {weight}", "Best: 9.1 kg", "No catch yet"]
}

test "a failed save is told of once the trip is over, and is made when there's room" {
  set_time_limit(5m)
  tab = open_tiny_game()
  tab.set_storage_full(true)
  tab.click("Push off")
  hook_a_keeltail(tab)
  weight = haul_it_in(tab)
  wait(1s)
  expect tab.count(role(:alert)) == 0 and tab.is_visible("Haul in")
  head_home(tab)
  expect text_of(tab, "#best") == "Your best catch here yet!"
  expect tab.texts(role(:alert)) == ["Your bests couldn't be saved on this device."]

  tab.click("Fish again")
  tab.set_storage_full(false)
  head_home(tab)
  expect tab.count(role(:alert)) == 0
  expect bests_after_reload(tab)[0] == "Best: {weight}"
}

test "a heavier catch becomes its reef's best, and an empty trip doesn't erase it" {
  set_time_limit(5m)
  tab = open_game()
  tab.store(:local, "bests", `{"grams_by_reef":{"Home Lagoon":300,"The Braids":9100}}`)
  tab.click("Push off")
  weight = land_a_keeltail(tab)
  head_home(tab)
  expect text_of(tab, "#best") == "Your best catch here yet!"

  tab.click("Fish again")
  head_home(tab)
  expect text_of(tab, "#best") == "Your best here is {weight}."
  tab.reload()
  expect tab.texts(css(".reefs small")) == ["Best: {weight}", "Best: 9.1 kg", "No catch yet"]
}

test "a catch is shown even if what's saved is unreadable, and nothing more can be saved" {
  set_time_limit(5m)
  tab = open_game()
  tab.store(:local, "bests", `{"grams_by_reef":{"Home Lagoon":"a lot`)
  tab.reload()
  expect tab.texts(css(".reefs small")) == ["No catch yet", "No catch yet", "No catch yet"]

  tab.set_storage_full(true)
  tab.click("Push off")
  weight = land_a_keeltail(tab)
  head_home(tab)
  expect text_of(tab, "#total") == "{weight} 1 of 9 fish"
}

test "a heavier best that another tab sets during a trip is kept" {
  set_time_limit(5m)
  tab = helpers.push_off()
  _ = land_a_keeltail(tab)
  tab.store(:local, "bests", `{"grams_by_reef":{"Home Lagoon":900}}`, is_heard: false)
  head_home(tab)
  expect text_of(tab, "#best") == "Your best here is 0.9 kg."
  tab.reload()
  expect tab.texts(css(".reefs small"))[0] == "Best: 0.9 kg"
}

type TabNumber = Int where 0 <= it < 3
type Hectograms = Int where 1 <= it <= 3

// One of three tabs that are fishing the same reef lands a fish, or ends its trip and sets out
// again.
type Deed = land(TabNumber, Hectograms) | end_trip(TabNumber)
data Outing { id: Int, grams: Int = 0, own_best: Int? = none }

test "of trips that overlap, the best belongs to the first that reached the heaviest catch" (
  deeds: List<Deed>,
) {
  var kept = Bests {}, outings = List.filled_by(3, id => Outing { id })
  var catches = List<(Int, Int)>()
  for i, deed in deeds {
    (tab, gain) = match deed {
      :land(tab, weight) => (tab, weight * 100)
      :end_trip(tab) => (tab, 0)
    }

    edit outing = outings[tab]
    outing.grams += gain
    if gain > 0 { catches.push((outing.id, outing.grams)) }
    is_best = kept.keep_heavier("Home Lagoon", outing.grams, outing.own_best)
    outing.own_best = if is_best { outing.grams } else { none }

    heaviest = catches.map(((_, grams)) => grams).max() else 0
    expect (kept.grams_by_reef.get("Home Lagoon") else 0) == heaviest
    expect is_best == (catches.first_where(((_, grams)) => grams == heaviest)?.0 == outing.id)
    if deed is :end_trip(_) { outing = Outing { id: 3 + i } }
  }
}
