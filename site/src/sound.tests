// The notes that are heard, and Mute.
import test_tabs { css, role, wait }
import ./helpers { paid_out, push_off, tap_with_second_finger, text_of, touch_at, weights }

with test_tabs

type Listener {}

Listener is Speaker {
  fn ring(self, _note: Note) {}
}

// How many notes are played in the next five seconds.
fn notes_heard() -> Int {
  before = Speaker.ring.calls.size
  wait(5s)
  Speaker.ring.calls.size - before
}

test "a skipping lure is heard, but not on the first screen, and not while it's muted"
    with Speaker = Listener {} {
  set_time_limit(5m)
  tab = helpers.open_game()
  wait(5s)
  expect notes_heard() == 0

  tab.click("Push off")
  helpers.hold(tab, "x", 2s)
  expect notes_heard() > 0
  tab.click("Mute")
  expect notes_heard() == 0 and text_of(tab, ".gauge [aria-current=true]") == "Skipping"
  tab.click("Unmute")
  expect notes_heard() > 0
}

test "a ghost's skips, strike and landing aren't heard" with Speaker = Listener {} {
  set_time_limit(5m)
  tab = helpers.race(helpers.trip_a(until: 30s))

  // The player's own lure may splash as it settles.
  wait(5s)
  for _ in 0..5 { expect notes_heard() == 0 }
  expect text_of(tab, "#ghost-catch") == "Ghost 0.5 kg"
}

test "the pilot is heard when he's called" with Speaker = Listener {} {
  set_time_limit(5m)
  tab = push_off()
  wait(5s)
  expect notes_heard() == 0
  tab.press("h")
  expect notes_heard() > 0
}

test "the sound stays off after a reload" {
  tab = push_off()
  tab.click("Mute")
  tab.reload()
  tab.click("Push off")
  tab.click("Unmute")
  expect tab.is_visible("Mute")
}

test "Mute in one tab mutes the others" {
  (first, second) = (push_off(), push_off())
  expect first.is_visible("Mute")
  second.click("Mute")
  expect first.is_visible("Unmute") and second.is_visible("Unmute")
}

test "Mute takes a tap while another finger lets out line, and the line goes on running out" {
  tab = helpers.open_game(has_touch: true)
  tab.tap("Push off")
  touch_at(tab, :let_out, 1)
  wait(400ms)
  tap_with_second_finger(tab, "Mute")

  // A reel that had to start again would give only 11 m.
  expect tab.is_visible("Unmute") and paid_out(tab) == 13.0
  tab.finger_up()
  tab.tap("Unmute")
  expect tab.is_visible("Mute")
}

test "with full storage, Mute works for the visit, and leaves the reel in reach" {
  tab = helpers.open_game(has_touch: true)
  tab.set_storage_full(true)
  tab.tap("Push off")
  let_out = helpers.middle_of(tab, "Let out")
  tab.tap("Mute")
  expect tab.is_visible("Unmute") and tab.count(role(:alert)) == 0
  helpers.touch(tab, let_out)
  wait(2s)
  tab.finger_up()
  expect text_of(tab, "#line-out") == "39 m of line"
  helpers.head_home(tab)
  tab.tap("Fish again")
  expect tab.is_visible("Unmute")
}

test "whatever is saved or can't be, no button of a trip puts a notice over the controls" {
  set_time_limit(5m)
  (saved, is_full): (Text?, Bool) = (each(none, "true", "false", "damaged"), each(false, true))
  tab = helpers.open_game(has_touch: true)
  tab.store(:local, "muted", saved)
  tab.reload()
  tab.set_storage_full(is_full)
  tab.tap("Push off")
  buttons = tab.count(css("button"))
  was_muted = saved == "true"
  expect tab.is_visible(if was_muted { "Unmute" } else { "Mute" })
  for button in [
    ".corner > :first-child",
    ".pilot button",
    ".reel > :first-child",
    ".reel > :last-child",
  ] {
    tab.tap(css(button))
    wait(200ms)
    expect tab.count(role(:alert)) == 0 and tab.count(css("button")) == buttons
  }

  // Neither a look at another tab nor a save of that tab's undoes the choice.
  tab.hide()
  tab.store(:local, "bests", weights([("The Braids", 500)]))
  tab.show()
  tab.tap("Keep fishing")
  expect tab.is_visible(if was_muted { "Mute" } else { "Unmute" }) and tab.count(role(:alert)) == 0
  if not is_full { expect tab.stored(:local, "muted") == "{not was_muted}" }
}
