import test_tabs { wait }
import ./helpers

type Listener {}

Listener is Speaker {
  fn ring(self, _note: Note) {}
}

// How many notes are played in the next five seconds.
fn notes_heard() -> Int {
  before = Speaker.ring.calls.size
  wait(5s)
  Speaker.ring.calls.size - before
}

test "a skipping lure is heard, but not on the first screen, and not while it's muted"
    with test_tabs, Speaker = Listener {} {
  set_time_limit(5m)
  tab = helpers.open_game()
  wait(5s)
  expect notes_heard() == 0

  tab.click("Push off")
  helpers.hold(tab, "x", 2s)
  expect notes_heard() > 0
  tab.click("Mute")
  expect notes_heard() == 0 and helpers.text_of(tab, ".gauge [aria-current=true]") == "Skipping"
  tab.click("Unmute")
  expect notes_heard() > 0
}

test "a ghost's skips, strike and landing aren't heard" with test_tabs, Speaker = Listener {} {
  set_time_limit(5m)
  tab = helpers.race(helpers.trip_a(until: 30s))

  // The player's own lure may splash as it settles.
  wait(5s)
  for _ in 0..5 { expect notes_heard() == 0 }
  expect helpers.text_of(tab, "#ghost-catch") == "Ghost 0.5 kg"
}

test "the pilot is heard when he's called" with test_tabs, Speaker = Listener {} {
  set_time_limit(5m)
  tab = helpers.push_off()
  wait(5s)
  expect notes_heard() == 0
  tab.press("h")
  expect notes_heard() > 0
}

test "Mute in one tab mutes the others" with test_tabs {
  (first, second) = (helpers.push_off(), helpers.push_off())
  expect first.is_visible("Mute")
  second.click("Mute")
  expect first.is_visible("Unmute") and second.is_visible("Unmute")
}
