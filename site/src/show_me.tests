// The pilot in the middle of a trip. The keys and pointers are real here, and aren't scripted.
import test_tabs { BrowserTab, css, wait }
import ./helpers {
  center_of, head_home, left_alone, number_in, piloted, push_off, race, text_of, trip_a,
}
import ./rules/trip { Input, Trip }

with test_tabs

// Checks that the advice changes to this after exactly this long, to the tick.
fn expect_news(tab: BrowserTab, after: Duration, news: Str) {
  wait(after - 10ms)
  expect text_of(tab, ".advice") != news
  wait(10ms)
  expect text_of(tab, ".advice") == news
}

// Whether the canoe is exactly where it is in this trip. The map moves it every quarter of a
// second.
fn is_in_step(tab: BrowserTab, outing: Trip) -> Bool {
  center_of(tab, "#you") == outing.fix().canoe
}

// What the pilot's button and his label say.
fn pilot_panel(tab: BrowserTab) -> Text { text_of(tab, ".pilot button, #piloted") }

const pilot_in_charge = "Take over H The pilot is fishing"
const player_in_charge = "Show me H"
const strike = "Keeltail on! Haul in."
const landing = "Keeltail landed: 0.5 kg."

// The window is made large enough for a button only while it's pressed, since that's quicker.
fn click(tab: BrowserTab, label: Str) {
  tab.resize(390, 700)
  tab.click(label)
  tab.resize(120, 120)
}

test "the pilot's fish are in the tally, on the end screen and on the chart" {
  set_time_limit(5m)
  tab = race(trip_a())
  expect pilot_panel(tab) == player_in_charge
  click(tab, "Show me")
  expect_news(tab, 15.24s, strike)
  expect_news(tab, 26.55s - 15.24s, landing)
  expect_news(tab, 41.85s - 26.55s, strike)
  expect_news(tab, 52.72s - 41.85s, landing)
  wait(60s - 52.72s)
  expect text_of(tab, ".tally p") == "1.0 kg 2 of 9 fish 5:00 to sunset Ghost 1.0 kg"
  expect pilot_panel(tab) == pilot_in_charge and center_of(tab, "#ghost") == center_of(tab, "#you")

  head_home(tab)
  expect tab.texts(css("#landed li")) == ["1 Keeltail 0.5 kg", "2 Keeltail 0.5 kg"]
  expect tab.texts(css(".strike")) == ["1", "2"]
  expect text_of(tab, "#verdict") == "The ghost won by 14.3 kg."
}

test "once the player takes over, the pilot leaves even a fish that's on the line" {
  set_time_limit(5m)
  tab = race(trip_a())
  click(tab, "Show me")
  wait(20s)
  expect text_of(tab, ".held") == "Haul in Z"
  click(tab, "Take over")
  expect pilot_panel(tab) == player_in_charge and text_of(tab, ".held") == ""
  expect_news(tab, 55.25s - 20s, "The silk tore, and the fish is gone.")
}

test "a pause stops the pilot, H does nothing in it, and the reel lights up as he works it" {
  set_time_limit(5m)
  tab = race(trip_a())
  tab.press("h")
  wait(1s)
  expect text_of(tab, ".held") == "Let out X"
  wait(9s)
  click(tab, "Pause")
  tab.press("h")
  wait(5s)
  expect is_in_step(tab, piloted(until: 10s).outing)
  tab.click("Keep fishing")
  expect pilot_panel(tab) == pilot_in_charge
  expect_news(tab, 15.24s - 10s, strike)
  expect text_of(tab, ".held") == "Haul in Z"
  click(tab, "Pause")
  expect text_of(tab, ".held") == ""
  tab.click("Keep fishing")
  wait(2.6s)
  expect text_of(tab, ".advice") == "It's leaping. Let go!" and text_of(tab, ".held") == ""
  wait(1s)
  expect text_of(tab, ".held") == "Haul in Z"
}

test "every trip begins with the player in charge, whatever was pressed outside it" {
  set_time_limit(5m)
  tab = helpers.open_game()
  tab.click("The Braids")
  tab.press("h")
  tab.click("Push off")
  expect pilot_panel(tab) == player_in_charge
  tab.click("Show me")
  wait(5s)
  expect number_in(tab, "#line-out") > 28.0
  head_home(tab)
  if each(false, true) { tab.press("h") }
  tab.click("Fish again")
  expect pilot_panel(tab) == player_in_charge
  wait(5s)
  expect number_in(tab, "#line-out") == 28.0
}

test "H calls the pilot, who goes on from where things are" {
  set_time_limit(5m)
  tab = race(trip_a())
  wait(30s)
  expect is_in_step(tab, left_alone(until: 30s))
  tab.press("h")
  expect_news(tab, 46.07s - 30s, strike)
  expect_news(tab, 57.95s - 46.07s, landing)
  wait(60s - 57.95s)
  expect text_of(tab, "#daylight") == "5:00 to sunset"
  expect text_of(tab, "#catch, #ghost-catch") == "0.5 kg 1 of 9 fish Ghost 1.0 kg"
  expect is_in_step(tab, piloted(delay: 30s, until: 60s).outing)
}

test "a new press of Z takes over, and counts at once" {
  set_time_limit(5m)

  // The pilot's 37.54 m is shown as 38.
  (is_left_alone, meters) = each((false, 28.0), (true, 38.0))
  tab = race(trip_a())
  tab.press("h")
  wait(10s)
  expect number_in(tab, "#line-out") == 39.0
  if not is_left_alone { tab.key_down("z") }
  wait(2s)
  expect number_in(tab, "#line-out") == meters
}

test "keys that were held don't take over, though they repeat, and a press on the water does" {
  set_time_limit(5m)
  tab = race(trip_a())
  tab.key_down("up")
  tab.key_down("h")
  for _ in 0..3 {
    for key in ["up", "h"] { tab.key_repeat(key) }
    wait(1s)
  }

  expect_news(tab, 15.24s - 3s, strike)
  for key in ["up", "h"] { tab.key_up(key) }
  wait(16s - 15.24s)
  expect is_in_step(tab, piloted(until: 16s).outing) and pilot_panel(tab) == pilot_in_charge

  tab.resize(390, 700)
  tab.point_at(css("#sea"), 110.0, 300.0)
  tab.pointer_down()
  expect pilot_panel(tab) == player_in_charge
  tab.pointer_up()
  wait(2s)
  var taken_over = piloted(until: 16s).outing
  while taken_over.time < 18s { taken_over.advance(Input {}) }
  expect is_in_step(tab, taken_over) and not is_in_step(tab, piloted(until: 18s).outing)
}

test "H and the button each count once, however long a key is held" {
  set_time_limit(5m)
  (tab, key) = (push_off(), each("h", "H", "enter", "space"))
  tab.focus("Show me")
  for repeats in 0..=3 {
    if repeats == 3 { tab.key_down("shift") }
    tab.key_down(key)
    for _ in 0..repeats { tab.key_repeat(key) }
    tab.key_up(key)
    expect pilot_panel(tab) == (if repeats % 2 == 0 { pilot_in_charge } else { player_in_charge })
  }

  tab.key_up("shift")
  for shortcut in ["ctrl+h", "alt+h", "meta+h"] {
    tab.press(shortcut)
    expect pilot_panel(tab) == player_in_charge
  }
}

test "a reel button that was held doesn't take over, and a new press of it does" {
  set_time_limit(5m)
  tab = push_off()
  tab.focus("Haul in")
  tab.key_down("enter")
  tab.press("h")
  tab.key_repeat("enter")
  tab.key_up("enter")
  expect pilot_panel(tab) == pilot_in_charge
  if each(false, true) { tab.key_down("enter") } else { tab.finger_down("Haul in", 10.0, 10.0) }
  expect pilot_panel(tab) == player_in_charge and text_of(tab, ".held") == "Haul in Z"
}

test "a tap on the button counts once, even while another finger paddles, unless it slides off" {
  set_time_limit(5m)
  tab = push_off()
  tab.finger_down(css("#sea"), 110.0, 400.0)
  tab.finger_down("Show me", 10.0, 10.0, finger: 2)
  tab.finger_up(finger: 2)
  tab.finger_move(css("#sea"), 110.0, 450.0)
  tab.finger_up()
  expect pilot_panel(tab) == pilot_in_charge

  tab.finger_down("Take over", 10.0, 10.0)
  tab.finger_move(css("#sea"), 110.0, 450.0)
  tab.finger_up()
  expect pilot_panel(tab) == pilot_in_charge
  tab.tap("Take over")
  wait(1s)
  expect pilot_panel(tab) == player_in_charge
}

test "the button and the label are in sight, and cover nothing else, on any phone" {
  set_time_limit(5m)
  tab = race(trip_a(until: 30s))
  tab.press("h")
  wait(1s)
  for (width, height) in [(390, 700), (320, 568), (844, 390), (667, 375), (568, 320), (1280, 800)] {
    tab.resize(width, height)
    others = tab.bounding_boxes(css(".tally, .minimap, .advice, .reel, .corner"))
    [button, label] = tab.bounding_boxes(css(".pilot button, #piloted")) else panic("not shown")
    expect others.size == 5 and not button.overlaps(label)
    for box in [button, label] {
      expect not others.any(other => other.overlaps(box))
      expect 0.0 < box.x < F64(width) - box.width and 0.0 < box.y < F64(height) - box.height
    }
  }
}

test "a fish that the pilot is handed too late, and loses, is among the misses" {
  set_time_limit(5m)
  tab = race(trip_a())
  tab.press("h")
  wait(20s)
  tab.press("h")
  wait(35s)
  expect tab.count(css(".silk")) == 1
  tab.press("h")
  wait(1s)
  click(tab, "Pause")
  tab.click("Head home")
  expect text_of(tab, "#misses") == "0 pools scared, 1 fish torn free"
}

test "a right click on the water leaves the pilot in charge, and a left one doesn't" {
  tab = push_off()
  tab.press("h")
  tab.right_click(css("#sea"))
  expect pilot_panel(tab) == pilot_in_charge
  tab.click(css("#sea"))
  expect pilot_panel(tab) == player_in_charge
}
