// A fingertip's width needs a real browser, so near misses are in test/fingertips.mjs.
import test_tabs { css, wait }
import ./helpers { Spot, course, push_off, tap_with_second_finger, text_of, touch_at }

with test_tabs

test "Pause takes a tap while another finger is on the water" {
  tab = helpers.open_game(has_touch: true)
  tab.tap("Push off")
  touch_at(tab, :north, 1)
  wait(1.2s)
  tap_with_second_finger(tab, "Pause")
  tab.finger_up()
  wait(3s)
  expect tab.is_visible("Keep fishing") and text_of(tab, "#daylight") == "5:59 to sunset"
  tab.tap("Head home")
  tab.tap("Fish again")
  expect text_of(tab, "#daylight") == "6:00 to sunset"
}

test "every button of a trip takes a tap exactly once, whatever another finger holds" {
  set_time_limit(5m)
  other: Spot? = each(none, :haul_in, :let_out, :north)
  tab = push_off()

  // A button that's added to the trip needs a turn below.
  expect tab.count(css("main button:not(.reel *)")) == 3
  if other is some(spot) { touch_at(tab, spot, 1) }
  for (label, next) in [("Mute", "Unmute"), ("Unmute", "Mute")] {
    tap_with_second_finger(tab, label)
    expect tab.is_visible(next)
    if other is some(spot) {
      expect (if spot == :north { course(tab) } else { text_of(tab, ".held") }) == spot.effect
    }
  }

  for (label, next) in [
    ("Show me", "Take over"), ("Take over", "Show me"), ("Pause", "Head home"),
  ] {
    tap_with_second_finger(tab, label)
    wait(400ms)
    expect tab.is_visible(next)
  }

  if other is not none { tab.finger_up() }
  expect tab.is_visible("Keep fishing")
}

test "Pause and Mute ignore a finger that slides off them, or on to them" {
  tab = push_off()
  for label in ["Mute", "Pause"] {
    tab.finger_down(label, 20.0, 20.0)
    tab.finger_move(label, 20.0, 120.0)
    tab.finger_up()
    for spot in [Spot.north, Spot.let_out] {
      touch_at(tab, spot, 1)
      tab.finger_move(label, 20.0, 20.0)
      tab.finger_up()
    }

    expect tab.is_visible("Mute") and not tab.is_visible("Keep fishing")
  }
}
