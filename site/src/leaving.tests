// Which presses leave the end screen.
import test_tabs { BrowserTab, css, wait }
import ./helpers { Scripted, middle_of, open_on_phone, piloted, text_of, touch }
import ./script { Script }

with test_tabs, Script = Scripted {}

// Pushes off, lets the pilot land some fish, and waits until the clock says 0:02.
fn fish_until_dusk(width: Int, height: Int, fish: Int) -> BrowserTab {
  tab = open_on_phone(120, 120)
  tab.set_frame_rate(4)
  tab.click("Push off")
  helped = piloted().0.shoal.landings[fish - 1].time.round_up(1s)
  tab.press("h")
  wait(helped)
  tab.press("h")
  wait(358s - helped)
  tab.resize(width, height)
  wait(250ms)
  expect text_of(tab, "#daylight") == "0:02 to sunset"
  tab
}

test "taps that are meant for Haul in don't throw away the end screen" {
  set_time_limit(5m)
  (width, height, fish) = each((667, 375, 2), (375, 553, 6), (360, 640, 8))
  tab = fish_until_dusk(width, height, fish)
  haul_in = middle_of(tab, "Haul in")
  for _ in 0..8 {
    touch(tab, haul_in)
    tab.finger_up()
    wait(500ms)
  }

  expect text_of(tab, "h1") == "The sun has set"
  expect tab.count(css("#landed li")) == fish and tab.count(css("#paths .path")) == 3
  wait(1s)
  tab.tap("Fish again")
  expect text_of(tab, "#daylight") == "6:00 to sunset"
}
