// The pilot in the middle of a trip. The keys and pointers are real here, and aren't scripted.
import test_tabs { BrowserTab, css, wait }
import ./helpers { center_of, number_in, piloted, race, text_of, trip_a }
import ./rules/trip { Trip }

with test_tabs

// Lets time pass to just before a tick, and checks that the advice changes to this at that tick.
fn expect_news(tab: BrowserTab, after: Duration, news: Str) {
  whole_frames = (after - 10ms).round_down(200ms)
  wait(whole_frames)
  tab.set_frame_rate(100)
  wait(after - 10ms - whole_frames)
  expect text_of(tab, ".advice") != news
  wait(10ms)
  expect text_of(tab, ".advice") == news
  wait(after.round_up(200ms) - after)
  tab.set_frame_rate(5)
}

// Whether the canoe is exactly where it is in this trip.
fn is_in_step(tab: BrowserTab, outing: Trip) -> Bool {
  center_of(tab, "#you") == outing.fix().canoe
}

const strike = "Keeltail on! Haul in."
const landing = "Keeltail landed: 0.5 kg."

test "H calls the pilot, who goes on from where things are" {
  set_time_limit(5m)
  tab = race(trip_a())
  wait(30s)
  expect is_in_step(tab, piloted(delay: 6m, until: 30s).0)
  tab.press("h")
  expect_news(tab, 16.07s, strike)
  expect_news(tab, 11.75s, landing)
  wait(2s)
  expect text_of(tab, "#daylight") == "5:00 to sunset"
  expect text_of(tab, "#catch, #ghost-catch") == "0.5 kg 1 of 9 fish Ghost 1.0 kg"
  expect is_in_step(tab, piloted(delay: 30s, until: 60s).0)
}

test "a new press of Z takes over, and counts at once" {
  set_time_limit(5m)

  // The pilot's 37.54 m is shown as 38.
  (is_left_alone, meters) = each((false, 28.0), (true, 38.0))
  tab = race(trip_a())
  tab.press("h")
  wait(10s)
  expect number_in(tab, "#line-out") == 39.0
  if not is_left_alone { tab.key_down("z") }
  wait(2s)
  expect number_in(tab, "#line-out") == meters
}

test "keys that were held don't take over, though they repeat, and a press on the water does" {
  set_time_limit(5m)
  tab = race(trip_a())
  tab.key_down("up")
  tab.key_down("h")
  for _ in 0..3 {
    for key in ["up", "h"] { tab.key_repeat(key) }
    wait(1s)
  }

  expect_news(tab, 12.24s, strike)
  for key in ["up", "h"] { tab.key_up(key) }
  wait(600ms)
  expect is_in_step(tab, piloted(until: 16s).0)

  tab.resize(390, 700)
  tab.point_at(css("#sea"), 110.0, 300.0)
  tab.pointer_down()
  tab.pointer_up()
  wait(2s)
  var left_alone = piloted(until: 16s).0
  while left_alone.time < 18s { left_alone.advance(trip.Input {}) }
  expect is_in_step(tab, left_alone) and not is_in_step(tab, piloted(until: 18s).0)
}
