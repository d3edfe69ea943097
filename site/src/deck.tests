import test_tabs { becomes_true, wait }
import ./helpers { push_off, text_of }

with test_tabs

const lit_gait = ".gauge [aria-current=true]"

test "a trip starts with no catch, and counts down from six minutes" {
  tab = push_off()
  expect text_of(tab, "#catch") == "0.0 kg 0 of 9 fish"
  expect text_of(tab, "#daylight") == "6:00 to sunset"
  expect text_of(tab, ".minimap text") == "2 2 2 2 1"
  expect text_of(tab, "#lure-distance") == "lure 17 m off"
  wait(10.6s)
  expect text_of(tab, "#daylight") == "5:50 to sunset"
}

test "as line goes out, the gauge goes from sinking, through skipping, to flying" {
  tab = push_off()
  wait(3s)
  expect text_of(tab, lit_gait) == "Sinking"
  expect text_of(tab, ".advice") == "The lure is sinking. Let out line to raise the kite."
  tab.key_down("x")
  expect becomes_true(5s, () => text_of(tab, lit_gait) == "Skipping")
  expect becomes_true(8s, () => text_of(tab, lit_gait) == "Flying")
}

test "paddling into a pool empties it on the map" {
  tab = helpers.open_game()
  tab.click("Squall Passage")
  tab.click("Push off")
  expect text_of(tab, ".minimap text") == "2 1 1 1 2"
  helpers.scare_the_doorstep(tab)
  expect text_of(tab, ".minimap text") == "1 1 1 2"
}
