import test_tabs { BrowserTab, css, wait }
import ./helpers { course, paid_out, push_off, text_of }

with test_tabs

test "a pause stops the trip, and forgets the keys that were held" {
  tab = push_off()
  tab.key_down("x")
  tab.press("escape")
  expect tab.is_visible("Keep fishing") and paid_out(tab) == 0.0
  tab.press("escape")
  expect not tab.is_visible("Keep fishing") and paid_out(tab) == 0.0
  tab.key_down("z")
  expect paid_out(tab) == -11.0
}

test "P pauses and ends the pause, even with Caps Lock on" {
  (tab, key) = (push_off(), each("p", "P"))
  tab.press(key)
  expect tab.is_visible("Keep fishing")
  tab.press("ctrl+p")
  expect tab.is_visible("Keep fishing")

  // A click on the dialog's words takes the focus from its button.
  tab.click(css(".field-guide"))
  tab.press(key)
  expect not tab.is_visible("Keep fishing")
  tab.key_down("z")
  expect paid_out(tab) == -11.0
}

test "an Escape that's held a little too long still pauses" {
  tab = push_off()
  tab.key_down("escape")
  tab.key_repeat("escape")
  tab.key_up("escape")
  expect tab.is_visible("Keep fishing")
}

// Holds a key down until it has repeated this many times.
fn lean_on(tab: BrowserTab, key: Str, repeats: Int) {
  tab.key_down(key)
  for _ in 0..repeats { tab.key_repeat(key) }
  tab.key_up(key)
}

test "each key that pauses or resumes does so once, however long it's held" {
  set_time_limit(5m)
  (pause, resume) =
    each(("escape", "escape"), ("p", "p"), ("p", "enter"), ("enter", "enter"), ("space", "space"))
  tab = push_off()
  for repeats in 0..=3 {
    tab.focus("Pause")
    lean_on(tab, pause, repeats)
    expect tab.is_visible("Keep fishing")
    lean_on(tab, resume, repeats)
    expect not tab.is_visible("Keep fishing") and tab.is_visible("Haul in")
  }
}

test "the trip pauses each time the window loses the focus, and forgets all that was held" {
  tab = push_off()
  for _ in 0..2 {
    tab.key_down("x")
    tab.finger_down(css("#sea"), 110.0, 150.0)

    // Hiding a tab takes the focus from its window. The key and the finger are never heard to lift.
    tab.hide()
    tab.show()
    daylight = text_of(tab, "#daylight")
    wait(3s)
    expect tab.is_visible("Keep fishing") and text_of(tab, "#daylight") == daylight

    tab.press("enter")
    expect paid_out(tab) == 0.0 and course(tab) == "adrift"
    expect text_of(tab, "#daylight") != daylight
    tab.key_up("x")
    tab.finger_up()
  }
}

test "losing the focus changes nothing on the first screen, or on the last" {
  tab = helpers.open_game()
  tab.hide()
  tab.show()
  expect not tab.is_visible("Keep fishing")
  tab.click("Push off")
  helpers.head_home(tab)
  tab.hide()
  tab.show()
  expect text_of(tab, "h1") == "Home early" and not tab.is_visible("Keep fishing")
}

test "the pause has a guide to what each fish wants" {
  tab = push_off()
  tab.click("Pause")
  expect text_of(tab, ".field-guide p:nth-child(3)")
    == "Houndfish strike after 8 skips in 8 seconds, 34 m or more from the canoe."
}
