import test_tabs { becomes_true, css, role, wait }
import ./helpers { push_off, text_of, weights }

with test_tabs

const lit_gait = ".gauge [aria-current=true]"

test "a trip starts with no catch, and counts down from six minutes" {
  tab = push_off()
  expect text_of(tab, "#catch") == "0.0 kg 0 of 9 fish"
  expect text_of(tab, "#daylight") == "6:00 to sunset"
  expect text_of(tab, ".minimap text") == "2 2 2 2 1"
  expect text_of(tab, "#lure-distance") == "lure 17 m off"
  wait(10.6s)
  expect text_of(tab, "#daylight") == "5:50 to sunset"
}

test "as line goes out, the gauge goes from sinking, through skipping, to flying" {
  tab = push_off()
  wait(3s)
  expect text_of(tab, lit_gait) == "Sinking"
  expect text_of(tab, ".advice") == "The lure is sinking. Let out line to raise the kite."
  tab.key_down("x")
  expect becomes_true(5s, () => text_of(tab, lit_gait) == "Skipping")
  expect becomes_true(8s, () => text_of(tab, lit_gait) == "Flying")
}

test "no daylight is lost while the tab is hidden" {
  tab = push_off()
  tab.hide()
  wait(2m)
  tab.show()
  wait(400ms)
  expect text_of(tab, "#daylight") == "6:00 to sunset"
}

test "a frame that stalls costs a quarter of a second, however long it took" {
  tab = push_off()
  tab.set_frame_rate(1)
  wait(22s)
  expect text_of(tab, "#daylight") == "5:55 to sunset"
}

test "paddling into a pool empties it on the map" {
  tab = helpers.open_game()
  tab.click("Squall Passage")
  tab.click("Push off")
  expect text_of(tab, ".minimap text") == "2 1 1 1 2"
  helpers.scare_the_doorstep(tab)
  expect text_of(tab, ".minimap text") == "1 1 1 2"
}

test "the pause has a guide to what each fish wants" {
  tab = push_off()
  tab.click("Pause")
  expect text_of(tab, ".field-guide p:nth-child(3)")
    == "Houndfish strike after 8 skips in 8 seconds, 34 m or more from the canoe."
}

test "the sound stays off after a reload" {
  tab = push_off()
  tab.click("Mute")
  tab.reload()
  tab.click("Push off")
  tab.click("Unmute")
  expect tab.is_visible("Mute")
}

test "with full storage, Mute works for the visit, and leaves the reel in reach" {
  tab = helpers.open_game(has_touch: true)
  tab.set_storage_full(true)
  tab.tap("Push off")
  let_out = helpers.middle_of(tab, "Let out")
  tab.tap("Mute")
  expect tab.is_visible("Unmute") and tab.count(role(:alert)) == 0
  helpers.touch(tab, let_out)
  wait(2s)
  tab.finger_up()
  expect text_of(tab, "#line-out") == "39 m of line"
  helpers.head_home(tab)
  tab.tap("Fish again")
  expect tab.is_visible("Unmute")
}

test "whatever is saved or can't be, no button of a trip puts a notice over the controls" {
  set_time_limit(5m)
  (saved, is_full): (Text?, Bool) = (each(none, "true", "false", "damaged"), each(false, true))
  tab = helpers.open_game(has_touch: true)
  tab.store(:local, "muted", saved)
  tab.reload()
  tab.set_storage_full(is_full)
  tab.tap("Push off")
  buttons = tab.count(css("button"))
  was_muted = saved == "true"
  expect tab.is_visible(if was_muted { "Unmute" } else { "Mute" })
  for button in [
    ".corner > :first-child",
    ".pilot button",
    ".reel > :first-child",
    ".reel > :last-child",
  ] {
    tab.tap(css(button))
    wait(200ms)
    expect tab.count(role(:alert)) == 0 and tab.count(css("button")) == buttons
  }

  // Neither a look at another tab nor a save of that tab's undoes the choice.
  tab.hide()
  tab.store(:local, "bests", weights([("The Braids", 500)]))
  tab.show()
  tab.tap("Keep fishing")
  expect tab.is_visible(if was_muted { "Mute" } else { "Unmute" }) and tab.count(role(:alert)) == 0
  if not is_full { expect tab.stored(:local, "muted") == "{not was_muted}" }
}
