import test_tabs { BrowserTab, becomes_true, css, open_blank_tab, wait }
import ./rules/best { Best }
import ./rules/pilot
import ./rules/record { Record }
import ./rules/reef { Reef }
import ./rules/reefs
import ./rules/tick
import ./rules/trip { Input, Trip }
import ./rules/vector { Vector }
import ./script { Script }
import ./words

pub const no_bests: List<Text> = ["No catch yet", "No catch yet", "No catch yet"]
pub const praise = "Your best catch here yet!"
pub const both_offers: List<Text> = ["See your best", "Race your best"]

// This lets a helper set the moves. A test that calls one needs a `Scripted` of its own.
with Script = Scripted {}

// A small window and few frames make a long trip quick to test.
pub fn open_game(width: Int = 390, height: Int = 700, has_touch: Bool = false) -> BrowserTab {
  tab = open_blank_tab()
  if has_touch { tab.add_touch_screen() }
  tab.resize(width, height)
  tab.visit("/")
  tab.set_frame_rate(5)
  tab
}

// A tiny window is much quicker to paint, for a test that reads only words.
pub fn open_tiny_game() -> BrowserTab { open_game(120, 120) }

pub fn reload(tab: BrowserTab) {
  tab.reload()
  tab.set_frame_rate(5)
}

pub fn push_off() -> BrowserTab {
  tab = open_game()
  tab.click("Push off")
  tab
}

pub fn text_of(tab: BrowserTab, selector: Str) -> Text { tab.texts(css(selector)).join(" ") }

// The first number in an element's text.
pub fn number_in(tab: BrowserTab, selector: Str) -> F64 {
  text_of(tab, selector).words().list().filter_map(word => word.to_float())[0]
}

// Where a circle is on a map.
pub fn center_of(tab: BrowserTab, selector: Str) -> Vector {
  x = tab.attribute(css(selector), "cx")?.to_float() else panic("no cx")
  y = tab.attribute(css(selector), "cy")?.to_float() else panic("no cy")
  Vector { x, y }
}

// The points of a path or a line on a map.
pub fn points_of(tab: BrowserTab, selector: Str) -> Text {
  tab.attribute(css(selector), "points") else panic("nothing is drawn")
}

// What the first screen says of each reef's best.
pub fn bests_shown(tab: BrowserTab) -> List<Text> { tab.texts(css(".reefs small")) }

// What it offers besides "Push off".
pub fn offers(tab: BrowserTab) -> List<Text> { tab.texts(css(".choices button"))[1..] }

// Everything about the catch and the chart, at the end of the trip and in the middle of it.
pub fn account(tab: BrowserTab) -> List<Text> {
  var seen = List<Text>()
  for moment in [tab.value("Retrace the trip"), "200"] {
    tab.type("Retrace the trip", moment)
    seen.push(
      text_of(tab, "#outline, #total, #landed li, #misses, figure li, #moment, figure text")
    )
    for drawn in [".path.of-canoe", ".path.of-kite", ".path.of-lure", ".lines"] {
      seen.push(points_of(tab, drawn))
    }
  }

  seen
}

// The pixel of the window that's in the middle of an element.
pub fn middle_of(tab: BrowserTab, target: Str) -> Vector {
  box = tab.bounding_box(target)
  Vector { x: box.x + box.width / 2.0, y: box.y + box.height / 2.0 }
}

// Puts a finger on whatever is at a pixel of the window.
pub fn touch(tab: BrowserTab, pixel: Vector, finger: Int = 1) {
  tab.finger_down(css("body > main"), pixel.x, pixel.y, finger: finger)
}

// How many meters of line go out in the next two seconds.
pub fn paid_out(tab: BrowserTab) -> F64 {
  before = number_in(tab, "#line-out")
  wait(2s)
  number_in(tab, "#line-out") - before
}

// Which way the canoe is going after three seconds.
pub fn course(tab: BrowserTab) -> Text {
  wait(2.4s)
  before = center_of(tab, "#you")
  wait(600ms)
  way = center_of(tab, "#you") - before
  if way.length() < 0.8 { "adrift" } else { words.compass(way) }
}

// Something for a finger to hold, and the button that's lit or the course that's kept while it
// does.
pub table Spot | effect: Str {
  haul_in      | "Haul in Z"
  let_out      | "Let out X"
  north        | "north"
  south        | "south"
}

pub fn touch_at(tab: BrowserTab, spot: Spot, finger: Int) {
  (target, x, y): (Text, F64, F64) = match spot {
    :haul_in => ("Haul in", 10.0, 10.0)
    :let_out => ("Let out", 10.0, 10.0)
    :north => (css("#sea"), 110.0, 150.0)
    :south => (css("#sea"), 110.0, 530.0)
  }

  tab.finger_down(target, x + F64(finger), y, finger: finger)
}

pub fn tap_with_second_finger(tab: BrowserTab, label: Str) {
  tab.finger_down(label, 20.0, 20.0, finger: 2)
  tab.finger_up(finger: 2)
}

// Paddles from the start of Squall Passage straight at its first pool.
pub fn scare_the_doorstep(tab: BrowserTab) {
  tab.key_down("right")
  wait(5s)
  tab.key_down("down")
  fled = "Your ripples reached The Doorstep. Its fish have fled."
  expect becomes_true(10s, () => text_of(tab, ".advice") == fled)
}

pub fn hold(tab: BrowserTab, key: Str, time: Duration) {
  tab.key_down(key)
  wait(time)
  tab.key_up(key)
}

// Paddles up to Home Lagoon's first pool, and then only does as the page says, until it says this.
pub fn follow_advice_until(tab: BrowserTab, news: Str) {
  hold(tab, "up", 5.4s)
  for _ in 0..250 {
    said = text_of(tab, ".advice")
    if said.starts_with(news) { return }
    if said.contains("Let out") {
      hold(tab, "x", 400ms)
    } else if said.contains("Haul in") {
      hold(tab, "z", 400ms)
    } else {
      wait(400ms)
    }
  }

  panic("the page never said {news}")
}

// Returns the weight that the page announced.
pub fn land_a_keeltail(tab: BrowserTab) -> Text {
  follow_advice_until(tab, "Keeltail landed: ")
  "{number_in(tab, ".advice")} kg"
}

pub fn hook_a_keeltail(tab: BrowserTab) {
  hold(tab, "up", 5.4s)
  hold(tab, "x", 2s)
  expect becomes_true(1m, () => text_of(tab, ".advice").starts_with("Keeltail on!"))
}

// Returns the weight that the page announced, as soon as it has.
pub fn haul_it_in(tab: BrowserTab) -> Text {
  tab.key_down("z")
  expect becomes_true(1m, () => text_of(tab, ".advice").starts_with("Keeltail landed: "))
  tab.key_up("z")
  "{number_in(tab, ".advice")} kg"
}

pub fn head_home(tab: BrowserTab) {
  tab.click("Pause")
  tab.click("Head home")
}

// Makes these moves, one at each tick of any trip, and then touches nothing. The player's trip
// gets as far as `skip_to` in a single frame, which saves painting it.
pub shared type Scripted {
  pub inputs: List<Input> = [],
  pub next_seed: Int = 3,
  pub skip_to: Duration = 0s,
}

pub Scripted is Script {
  fn seed(self) -> Int { @next_seed }

  fn moves(self, _held: Input, from: Duration, ticks: Int) -> List<Input> {
    count = max(ticks, (@skip_to - from) / tick.length)
    List.filled_by(count, i => @inputs.get(from / tick.length + i) else Input {})
  }
}

// A trip, and the move that was made at each of its ticks.
pub data Played { outing: Trip, moves: List<Input> }

// Fishes a reef with seed 3, touching nothing for a while and then making the pilot's moves. On
// Home Lagoon with no delay, that's "trip A".
pub fn piloted(delay: Duration = 0s, until: Duration = 6m, waters: Reef = reefs.all[0]) -> Played {
  var outing = Trip(waters, 3), moves = List<Input>()
  while outing.ending is none and outing.time < until {
    input = if outing.time < delay { Input {} } else { pilot.steer(outing) }
    outing.advance(input)
    moves.push(input)
  }

  Played { outing, moves }
}

// Trip A's reef and wind, with nobody fishing.
pub fn left_alone(until: Duration) -> Trip {
  var outing = Trip(reefs.all[0], 3)
  while outing.time < until { outing.advance(Input {}) }
  outing
}

pub fn trip_a(until: Duration = 6m) -> Record { Record(piloted(until: until).outing) }

// A tiny game in which the player's moves are trip A's, as the pilot's are too.
pub fn open_with_moves_of_a() -> BrowserTab {
  Script.inputs = piloted().moves
  open_tiny_game()
}

// Saved weights, in grams for each reef. This is written by hand, and not by the page's own code,
// so that the tests notice if what's saved today stops opening.
pub fn weights(grams_by_reef: [(Str, Int)]) -> Text {
  entries = grams_by_reef.map(((name, grams)) => "\"{name}\":{grams}").join(",")
  "\{\"grams_by_reef\":\{{entries}}}"
}

// Saved weights that break off before the first number.
pub fn damaged_weights() -> Text { weights([("Home Lagoon", 500)]).replace("500}}", "\"a lot") }

// Saves a trip as its reef's only best, as another tab would.
pub fn store_best(tab: BrowserTab, record: Record, is_heard: Bool = true) {
  var kept = Best()
  expect kept.offer(record, none)
  name = record.reef_name
  tab.store(:local, "bests", weights([(name, kept.grams)]), is_heard: is_heard)
  tab.store(:local, "best/{name}", kept.to_text(name), is_heard: is_heard)
}

pub fn race(best: Record) -> BrowserTab {
  tab = open_tiny_game()
  store_best(tab, best)
  tab.click("Race your best")
  tab
}

pub fn stored_best(tab: BrowserTab) -> Best {
  text = tab.stored(:local, "best/Home Lagoon") else return Best()
  best.from_text(text, "Home Lagoon") else panic("the best can't be read")
}

pub fn all_stored(tab: BrowserTab) -> List<(Text, Text?)> {
  tab.stored_keys(:local).map(key => (key, tab.stored(:local, key)))
}
