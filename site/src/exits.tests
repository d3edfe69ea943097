// Which presses leave the end screen.
import test_tabs { BrowserTab, becomes_true, css, wait }
import ./helpers { Scripted, middle_of, open_game, piloted, text_of, touch }
import ./rules/vector { Vector }
import ./script { Script }

with test_tabs, Script = Scripted {}

// Pushes off, lets the pilot land some fish, and waits until the clock says 0:02.
fn fish_until_dusk(width: Int, height: Int, fish: Int) -> BrowserTab {
  tab = open_game(120, 120, has_touch: true)
  tab.set_frame_rate(4)
  tab.click("Push off")
  helped = piloted().outing.shoal.landings[fish - 1].time.round_up(1s)
  tab.press("h")
  wait(helped)
  tab.press("h")
  Script.skip_to = 358s
  tab.resize(width, height)
  wait(250ms)
  expect text_of(tab, "#daylight") == "0:02 to sunset"
  Script.skip_to = 0s
  tab
}

test "taps that are meant for Haul in don't throw away the end screen" {
  set_time_limit(5m)
  (width, height, fish) = each((667, 375, 2), (375, 553, 6), (360, 640, 8))
  tab = fish_until_dusk(width, height, fish)
  haul_in = middle_of(tab, "Haul in")
  for _ in 0..8 {
    touch(tab, haul_in)
    tab.finger_up()
    wait(500ms)
  }

  expect text_of(tab, "h1") == "The sun has set"
  expect tab.count(css("#landed li")) == fish and tab.count(css("#paths .path")) == 3
  wait(1s)
  tab.tap("Fish again")
  expect text_of(tab, "#daylight") == "6:00 to sunset"
}

const exits: List<Text> = ["Fish again", "Race your best", "Choose a reef"]

// A trip with a best to race, and a quarter of a second to go. It also returns where each way out
// of its end screen will be.
fn last_moment() -> (BrowserTab, List<Vector>) {
  tab = open_game()
  tab.set_frame_rate(4)
  helpers.store_best(tab, helpers.trip_a(until: 30s))
  tab.click("Push off")
  helpers.head_home(tab)
  places = exits.map(label => middle_of(tab, label))
  tab.click("Fish again")
  Script.skip_to = 359.75s
  expect becomes_true(1s, () => text_of(tab, "#daylight") == "0:01 to sunset")
  Script.skip_to = 0s
  (tab, places)
}

type Device = finger | mouse | key(Text)

fn begin_press(tab: BrowserTab, device: Device, pixel: Vector) {
  match device {
    :finger => touch(tab, pixel)
    :mouse => {
      tab.point_at(css("main"), pixel.x, pixel.y)
      tab.pointer_down()
    }
    :key(name) => tab.key_down(name)
  }
}

// A key that's held repeats on whatever has the focus by then.
fn end_press(tab: BrowserTab, device: Device, label: Str) {
  match device {
    :finger => tab.finger_up()
    :mouse => tab.pointer_up()
    :key(name) => {
      tab.focus(label)
      tab.key_repeat(name)
      tab.key_up(name)
    }
  }
}

fn is_at_sunset(tab: BrowserTab) -> Bool { text_of(tab, "h1") == "The sun has set" }

test "no press that begins too soon leaves the end screen, however late it ends, and the next does" {
  set_time_limit(5m)
  (device, exit, delay): (Device, Int, Duration) = each(
    (:finger, 0, 0s),
    (:finger, 1, 2.2s),
    (:mouse, 2, 2.2s),
    (:key("enter"), 1, 0s),
    (:key("space"), 0, 2.2s),
  )
  (tab, places) = last_moment()
  wait(delay)
  begin_press(tab, device, places[exit])
  wait(2.5s - delay)
  end_press(tab, device, exits[exit])
  expect is_at_sunset(tab)

  if device is :key(_) { tab.focus(exits[exit]) }
  begin_press(tab, device, places[exit])
  if device is :key(name) { tab.key_up(name) } else { end_press(tab, device, exits[exit]) }
  expect not is_at_sunset(tab)
}

test "every way out of the end screen is unready for two seconds, unless the player headed home" {
  set_time_limit(5m)
  (tab, places) = last_moment()
  wait(250ms)
  for pause in [0s, 1s, 990ms] {
    wait(pause)
    for device in [Device.finger, Device.mouse] {
      for place in places {
        begin_press(tab, device, place)
        end_press(tab, device, "")
        expect is_at_sunset(tab)
      }
    }

    expect tab.texts(css(".account button:disabled")) == exits
  }

  wait(20ms)
  expect tab.texts(css(".account button:enabled")) == exits
  tab.click("Race your best")
  helpers.head_home(tab)
  expect tab.texts(css(".account button:enabled")) == exits
  tab.tap("Choose a reef")
  expect tab.is_visible("Push off")
}

test "the end screen is also kept when the last fish ends the trip" {
  set_time_limit(5m)
  Script.inputs = piloted().moves
  Script.skip_to = 300s
  tab = helpers.push_off()
  expect becomes_true(10s, () => text_of(tab, "h1") == "Every last fish")
  wait(1.9s)
  expect tab.is_disabled("Fish again") and tab.is_disabled("Choose a reef")
  wait(200ms)
  tab.click("Fish again")
  expect tab.is_visible("Haul in")
}
