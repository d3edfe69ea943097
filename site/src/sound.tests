import test_tabs { wait }
import ./helpers

type Listener {}

Listener is Speaker {
  fn ring(self, _note: Note) {}
}

// How many notes are played in the next five seconds.
fn notes_heard() -> Int {
  before = Speaker.ring.calls.size
  wait(5s)
  Speaker.ring.calls.size - before
}

test "a skipping lure is heard, but not on the first screen, and not while it's muted"
    with test_tabs, Speaker = Listener {} {
  set_time_limit(5m)
  tab = helpers.open_game()
  wait(5s)
  expect notes_heard() == 0

  tab.click("Push off")
  helpers.hold(tab, "x", 2s)
  expect notes_heard() > 0
  tab.click("Mute")
  expect notes_heard() == 0 and helpers.text_of(tab, ".gauge [aria-current=true]") == "Skipping"
  tab.click("Unmute")
  expect notes_heard() > 0
}
