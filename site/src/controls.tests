import test_tabs { BrowserTab, css, wait }
import ./helpers { Spot, course, number_in, paid_out, push_off, text_of, touch_at }

with test_tabs

test "X lets line out and Z hauls it in, for as long as each is held" {
  tab = push_off()
  expect number_in(tab, "#line-out") == 28.0 and paid_out(tab) == 0.0
  tab.key_down("x")
  expect paid_out(tab) == 11.0
  tab.key_down("z")
  expect paid_out(tab) == 0.0
  tab.key_up("x")
  expect paid_out(tab) == -11.0

  // Shift changes the key's name before it's let go.
  tab.key_down("shift")
  tab.key_up("z")
  expect paid_out(tab) == 0.0
}

test "the reel's buttons stop when the pointer slides off, or the touch is interrupted" {
  tab = push_off()
  tab.hover("Let out")
  tab.pointer_down()
  expect paid_out(tab) > 8.0
  tab.point_at(css("#sea"), 200.0, 300.0)
  expect paid_out(tab) == 0.0
  tab.pointer_up()

  tab.finger_down("Haul in", 10.0, 10.0)
  expect paid_out(tab) < -8.0
  tab.cancel_touch()
  expect paid_out(tab) == 0.0
}

test "the keys paddle the way that they point" {
  set_time_limit(5m)
  (key, way) = each(("up", "north"), ("a", "west"), ("right", "east"), ("s", "south"))
  tab = push_off()
  tab.key_down(key)
  expect course(tab) == way
  tab.key_up(key)
  expect course(tab) == "adrift"
}

test "one finger paddles while another works the reel" {
  tab = push_off()
  tab.finger_down(css("#sea"), 110.0, 150.0)
  tab.finger_down("Let out", 10.0, 10.0, finger: 2)
  expect paid_out(tab) == 11.0
  tab.finger_up(finger: 2)
  expect course(tab) == "north" and paid_out(tab) == 0.0
  tab.cancel_touch()
  expect course(tab) == "adrift"
}

test "a finger goes on paddling after another has brushed the water" {
  tab = push_off()
  tab.finger_down(css("#sea"), 110.0, 150.0)
  tab.finger_down(css("#sea"), 110.0, 530.0, finger: 2)
  tab.finger_up(finger: 2)
  expect course(tab) == "north"
}

test "whichever of two fingers lifts, the other still does its work" {
  set_time_limit(5m)
  tab = push_off()
  for kept in Spot.all {
    for lifted in Spot.all {
      for is_kept_first in [true, false] {
        if is_kept_first { touch_at(tab, kept, 1) }
        touch_at(tab, lifted, 2)
        if not is_kept_first { touch_at(tab, kept, 1) }
        tab.finger_up(finger: 2)
        lit = text_of(tab, ".held")
        expect (if kept is :north | :south { lit + course(tab) } else { lit }) == kept.effect
        tab.finger_up()
        if kept is :north | :south {
          helpers.head_home(tab)
          tab.click("Fish again")
        }
      }
    }
  }
}

test "pressing Command lets go of the keys" {
  tab = push_off()
  tab.key_down("x")
  tab.key_down("meta")
  expect paid_out(tab) == 0.0
}

test "a reel button works for as long as Space or Enter is held on it" {
  key = each("space", "enter")
  tab = push_off()
  tab.focus("Let out")
  tab.key_down(key)
  expect paid_out(tab) == 11.0
  tab.key_up(key)
  expect paid_out(tab) == 0.0
}

test "the canoe follows a finger that slides across the water" {
  tab = push_off()
  tab.finger_down(css("#sea"), 110.0, 150.0)
  tab.finger_move(css("#sea"), 110.0, 530.0)
  expect course(tab) == "south"
}

test "the keys outrank a finger on the water, unless they cancel out" {
  tab = push_off()
  tab.key_down("up")
  touch_at(tab, :south, 1)
  expect course(tab) == "north"
  tab.key_down("down")
  expect course(tab) == "south"
  tab.finger_up()
  expect course(tab) == "adrift"
}
