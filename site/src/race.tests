import test_tabs { BrowserTab, css, wait }
import ./advice
import ./words
import ./helpers {
  Scripted, bests_shown, center_of, head_home, left_alone, open_tiny_game, piloted, race,
  stored_best, text_of, trip_a,
}
import ./rules/record { Record }
import ./rules/reefs
import ./script { Script }

// Any trip but a race gets another seed than trip A's.
with test_tabs, Script = Scripted { next_seed: 77 }

// The ghost's catch as this second of the trip begins, and as the next does.
fn ghost_around(tab: BrowserTab, seconds: Int) -> List<Text> {
  left = 360 - seconds
  var seen = List<Text>()
  for wanted in [left, left - 1] {
    clock = "{words.clock(1s * wanted)} to sunset"
    expect test_tabs.becomes_true(6m, () => text_of(tab, "#daylight") == clock)
    seen.push(text_of(tab, "#ghost-catch"))
  }

  seen
}

test "a player who touches nothing loses by the ghost's whole catch, and is left alone by it" {
  set_time_limit(5m)
  tab = race(trip_a())
  wait(90s)
  expect text_of(tab, "#daylight") == "4:30 to sunset"
  expect text_of(tab, "#catch") == "0.0 kg 0 of 9 fish"
  expect text_of(tab, "#ghost-catch") == "Ghost 1.5 kg"
  expect text_of(tab, ".minimap text") == "2 2 2 2 1"
  alone = left_alone(until: 90s)
  expect center_of(tab, "#you") == alone.fix().canoe
  expect text_of(tab, ".advice") == advice.for_trip(alone).text
  seen = center_of(tab, "#ghost")
  expect seen == piloted(until: 90s).outing.fix().canoe
  expect seen.distance_to(center_of(tab, "#you")).round() == 119.0

  tab.click("Pause")
  wait(10s)
  expect center_of(tab, "#ghost") == seen
  tab.click("Keep fishing")
  wait(1s)
  expect center_of(tab, "#ghost") != seen

  head_home(tab)
  expect text_of(tab, "#verdict") == "The ghost won by 15.3 kg."
  expect text_of(tab, "#best") == "Your best here is 15.3 kg in 5:03."

  tab.click("Fish again")
  expect tab.is_visible("Haul in") and tab.count(css("#ghost, #ghost-catch")) == 0
  head_home(tab)
  expect tab.count(css("#verdict")) == 0
}

test "the same catch in less time beats the ghost, and is the next race's ghost" {
  set_time_limit(5m)
  quicker = piloted(delay: 2s)
  Script.inputs = quicker.moves
  tab = race(trip_a())
  wait(306s)
  expect text_of(tab, "#verdict") == "You beat the ghost by 0.14 s."
  expect text_of(tab, "#best") == "Your best catch here yet!"

  // Every path is exactly what it would have been with no ghost.
  expect stored_best(tab).record == Record(quicker.outing)
    and Record(quicker.outing).prizes[0].time == 27.76s
  tab.click("Race your best")
  expect ghost_around(tab, 27) == ["Ghost 0.0 kg", "Ghost 0.5 kg"]
}

test "the same catch in more time loses, and in the same time is a dead heat" {
  set_time_limit(5m)
  (delay, verdict) = each((5s, "The ghost won by 0.54 s."), (0s, "A dead heat."))
  Script.inputs = piloted(delay: delay).moves
  tab = race(trip_a())
  wait(307s)
  expect text_of(tab, "#verdict") == verdict
  expect text_of(tab, "#best") == "Your best here is 15.3 kg in 5:03."
  expect stored_best(tab).record == trip_a()
}

test "the ghost leaves when its trip ends, and stays the same when the race sets a new best" {
  set_time_limit(5m)
  Script.inputs = piloted().moves
  tab = race(trip_a(until: 52.72s))
  wait(52.6s)
  expect tab.count(css("#ghost")) == 1
  wait(200ms)
  expect tab.count(css("#ghost")) == 0
  wait(37.2s)
  expect stored_best(tab).grams == 1500 and text_of(tab, "#ghost-catch") == "Ghost 1.0 kg"
  head_home(tab)
  expect text_of(tab, "#verdict") == "You beat the ghost by 0.5 kg."
}

test "a race keeps its ghost when another tab sets a new best" {
  set_time_limit(5m)
  first = race(trip_a())
  first.click("Pause")

  quicker = piloted(delay: 2s)
  Script.inputs = quicker.moves
  second = open_tiny_game()
  second.click("Race your best")
  wait(306s)
  expect text_of(second, "#best") == "Your best catch here yet!"
  second.close()

  Script.inputs = piloted().moves
  first.click("Keep fishing")
  expect ghost_around(first, 26) == ["Ghost 0.0 kg", "Ghost 0.5 kg"]
  wait(280s)
  expect text_of(first, "#verdict") == "A dead heat."
  expect text_of(first, "#best") == "Your best here is 15.3 kg in 5:02."
  expect stored_best(first).record == Record(quicker.outing)
}

test "a race that the pilot wins isn't the player's win alone" {
  set_time_limit(5m)
  (is_called, length, verdict) = each(
    (true, 60s, "You and the pilot beat the ghost by 0.5 kg."),
    (true, 10s, "The ghost won by 0.5 kg."),
    (false, 60s, "You beat the ghost by 0.5 kg."),
  )
  Script.inputs = piloted(until: 60s).moves
  tab = race(trip_a(until: 30s))
  if is_called { tab.press("h") }
  wait(length)
  head_home(tab)
  expect text_of(tab, "#verdict") == verdict
}

test "a win names the pilot exactly when he made a move in that race, however few and whenever" {
  set_time_limit(5m)

  // The first fish is landed at 26.55 seconds, whoever makes the moves. This ghost's came later.
  Script.inputs = piloted(until: 30s).moves
  (called_at, helped) = each((0s, 200ms), (28s, 200ms), (10s, 0s))
  tab = race(Record(piloted(delay: 2s, until: 28s).outing))
  wait(called_at)
  tab.press("h")
  wait(helped)
  tab.press("h")
  wait(29s - called_at)
  head_home(tab)
  winners = if helped > 0s { "You and the pilot" } else { "You" }
  expect text_of(tab, "#verdict") == "{winners} beat the ghost by 1.21 s."

  // The next race is the player's own.
  Script.inputs = piloted(until: 60s).moves
  Script.skip_to = 60s
  tab.click("Race your best")
  wait(400ms)
  head_home(tab)
  expect text_of(tab, "#verdict") == "You beat the ghost by 0.5 kg."
}

test "a best on The Braids is raced there, and belongs to no other reef" {
  set_time_limit(5m)
  Script.inputs = piloted(until: 60s, waters: reefs.all[1]).moves
  Script.next_seed = 3
  tab = open_tiny_game()
  tab.click("The Braids")
  tab.click("Push off")
  wait(60s)
  head_home(tab)
  expect text_of(tab, "#total") == "2.2 kg 2 of 7 fish"

  tab.click("Race your best")
  wait(10s)
  head_home(tab)
  expect text_of(tab, "#verdict") == "The ghost won by 2.2 kg."
  expect text_of(tab, "#best") == "Your best here is 2.2 kg in 0:59."

  tab.click("Choose a reef")
  expect text_of(tab, ".reefs [aria-pressed=true] strong") == "The Braids"
  expect bests_shown(tab) == ["No catch yet", "Best: 2.2 kg", "No catch yet"]
  tab.click("Home Lagoon")
  expect tab.texts(css(".choices button")) == ["Push off"]
}

test "a race that the pilot finishes at sunset leaves the next one to the player" {
  set_time_limit(5m)
  Script.skip_to = 350s
  tab = race(trip_a(until: 30s))
  expect test_tabs.becomes_true(1s, () => text_of(tab, "#daylight") == "0:10 to sunset")
  Script.skip_to = 0s
  tab.press("h")
  wait(10s)
  expect text_of(tab, "h1") == "The sun has set"
  expect tab.texts(css(".account button:disabled"))
    == ["Fish again", "Race your best", "Choose a reef"]
  expect text_of(tab, "#verdict") == "The ghost won by 0.5 kg."
  expect text_of(tab, "#helped")
    == "The pilot fished in this trip, so it doesn't count toward your best."

  tab.press("h")
  wait(2s)
  tab.click("Race your best")
  expect text_of(tab, "#daylight") == "6:00 to sunset"
  expect text_of(tab, ".pilot button") == "Show me H"
}
