import test_tabs { BrowserTab, css, wait }
import ./helpers {
  Spot, course, number_in, paid_out, push_off, tap_with_second_finger, text_of, touch_at,
}

with test_tabs

test "X lets line out and Z hauls it in, for as long as each is held" {
  tab = push_off()
  expect number_in(tab, "#line-out") == 28.0 and paid_out(tab) == 0.0
  tab.key_down("x")
  expect paid_out(tab) == 11.0
  tab.key_down("z")
  expect paid_out(tab) == 0.0
  tab.key_up("x")
  expect paid_out(tab) == -11.0

  // Shift changes the key's name before it's let go.
  tab.key_down("shift")
  tab.key_up("z")
  expect paid_out(tab) == 0.0
}

test "the reel's buttons stop when the pointer slides off, or the touch is interrupted" {
  tab = push_off()
  tab.hover("Let out")
  tab.pointer_down()
  expect paid_out(tab) > 8.0
  tab.point_at(css("#sea"), 200.0, 300.0)
  expect paid_out(tab) == 0.0
  tab.pointer_up()

  tab.finger_down("Haul in", 10.0, 10.0)
  expect paid_out(tab) < -8.0
  tab.cancel_touch()
  expect paid_out(tab) == 0.0
}

test "a pause stops the trip, and forgets the keys that were held" {
  tab = push_off()
  tab.key_down("x")
  tab.press("escape")
  expect tab.is_visible("Keep fishing") and paid_out(tab) == 0.0
  tab.press("escape")
  expect not tab.is_visible("Keep fishing") and paid_out(tab) == 0.0
  tab.key_down("z")
  expect paid_out(tab) == -11.0
}

test "P pauses and ends the pause, even with Caps Lock on" {
  (tab, key) = (push_off(), each("p", "P"))
  tab.press(key)
  expect tab.is_visible("Keep fishing")
  tab.press("ctrl+p")
  expect tab.is_visible("Keep fishing")

  // A click on the dialog's words takes the focus from its button.
  tab.click(css(".field-guide"))
  tab.press(key)
  expect not tab.is_visible("Keep fishing")
  tab.key_down("z")
  expect paid_out(tab) == -11.0
}

test "an Escape that's held a little too long still pauses" {
  tab = push_off()
  tab.key_down("escape")
  tab.key_repeat("escape")
  tab.key_up("escape")
  expect tab.is_visible("Keep fishing")
}

// Holds a key down until it has repeated this many times.
fn lean_on(tab: BrowserTab, key: Str, repeats: Int) {
  tab.key_down(key)
  for _ in 0..repeats { tab.key_repeat(key) }
  tab.key_up(key)
}

test "each key that pauses or resumes does so once, however long it's held" {
  set_time_limit(5m)
  (pause, resume) =
    each(("escape", "escape"), ("p", "p"), ("p", "enter"), ("enter", "enter"), ("space", "space"))
  tab = push_off()
  for repeats in 0..=3 {
    tab.focus("Pause")
    lean_on(tab, pause, repeats)
    expect tab.is_visible("Keep fishing")
    lean_on(tab, resume, repeats)
    expect not tab.is_visible("Keep fishing") and tab.is_visible("Haul in")
  }
}

test "the trip pauses each time the window loses the focus, and forgets all that was held" {
  tab = push_off()
  for _ in 0..2 {
    tab.key_down("x")
    tab.finger_down(css("#sea"), 110.0, 150.0)

    // Hiding a tab takes the focus from its window. The key and the finger are never heard to lift.
    tab.hide()
    tab.show()
    daylight = text_of(tab, "#daylight")
    wait(3s)
    expect tab.is_visible("Keep fishing") and text_of(tab, "#daylight") == daylight

    tab.press("enter")
    expect paid_out(tab) == 0.0 and course(tab) == "adrift"
    expect text_of(tab, "#daylight") != daylight
    tab.key_up("x")
    tab.finger_up()
  }
}

test "losing the focus changes nothing on the first screen, or on the last" {
  tab = helpers.open_game()
  tab.hide()
  tab.show()
  expect not tab.is_visible("Keep fishing")
  tab.click("Push off")
  helpers.head_home(tab)
  tab.hide()
  tab.show()
  expect text_of(tab, "h1") == "Home early" and not tab.is_visible("Keep fishing")
}

test "the keys paddle the way that they point" {
  set_time_limit(5m)
  (key, way) = each(("up", "north"), ("a", "west"), ("right", "east"), ("s", "south"))
  tab = push_off()
  tab.key_down(key)
  expect course(tab) == way
  tab.key_up(key)
  expect course(tab) == "adrift"
}

test "one finger paddles while another works the reel" {
  tab = push_off()
  tab.finger_down(css("#sea"), 110.0, 150.0)
  tab.finger_down("Let out", 10.0, 10.0, finger: 2)
  expect paid_out(tab) == 11.0
  tab.finger_up(finger: 2)
  expect course(tab) == "north" and paid_out(tab) == 0.0
  tab.cancel_touch()
  expect course(tab) == "adrift"
}

test "a finger goes on paddling after another has brushed the water" {
  tab = push_off()
  tab.finger_down(css("#sea"), 110.0, 150.0)
  tab.finger_down(css("#sea"), 110.0, 530.0, finger: 2)
  tab.finger_up(finger: 2)
  expect course(tab) == "north"
}

test "whichever of two fingers lifts, the other still does its work" {
  set_time_limit(5m)
  tab = push_off()
  for kept in Spot.all {
    for lifted in Spot.all {
      for is_kept_first in [true, false] {
        if is_kept_first { touch_at(tab, kept, 1) }
        touch_at(tab, lifted, 2)
        if not is_kept_first { touch_at(tab, kept, 1) }
        tab.finger_up(finger: 2)
        lit = text_of(tab, ".held")
        expect (if kept is :north | :south { lit + course(tab) } else { lit }) == kept.effect
        tab.finger_up()
        if kept is :north | :south {
          helpers.head_home(tab)
          tab.click("Fish again")
        }
      }
    }
  }
}

test "pressing Command lets go of the keys" {
  tab = push_off()
  tab.key_down("x")
  tab.key_down("meta")
  expect paid_out(tab) == 0.0
}

test "a reel button works for as long as Space or Enter is held on it" {
  key = each("space", "enter")
  tab = push_off()
  tab.focus("Let out")
  tab.key_down(key)
  expect paid_out(tab) == 11.0
  tab.key_up(key)
  expect paid_out(tab) == 0.0
}

test "the canoe follows a finger that slides across the water" {
  tab = push_off()
  tab.finger_down(css("#sea"), 110.0, 150.0)
  tab.finger_move(css("#sea"), 110.0, 530.0)
  expect course(tab) == "south"
}

test "Mute takes a tap while another finger lets out line, and the line goes on running out" {
  tab = helpers.open_game(has_touch: true)
  tab.tap("Push off")
  touch_at(tab, :let_out, 1)
  wait(400ms)
  tap_with_second_finger(tab, "Mute")

  // A reel that had to start again would give only 11 m.
  expect tab.is_visible("Unmute") and paid_out(tab) == 13.0
  tab.finger_up()
  tab.tap("Unmute")
  expect tab.is_visible("Mute")
}

test "the keys outrank a finger on the water, unless they cancel out" {
  tab = push_off()
  tab.key_down("up")
  touch_at(tab, :south, 1)
  expect course(tab) == "north"
  tab.key_down("down")
  expect course(tab) == "south"
  tab.finger_up()
  expect course(tab) == "adrift"
}
