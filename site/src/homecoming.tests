import test_tabs { BrowserTab, css, wait }
import ./helpers { Scripted, center_of, head_home, hold, open_game, push_off, text_of }
import ./rules/pilot
import ./rules/reef { Pool, Reef }
import ./rules/reefs
import ./rules/vector { Vector }
import ./script { Script }

with test_tabs

// The points of a path, as they're drawn on the chart.
fn drawn_path(tab: BrowserTab, name: Str) -> List<Vector> { places_on(tab, ".path.of-{name}") }

fn places_on(tab: BrowserTab, selector: Str) -> List<Vector> {
  helpers.points_of(tab, selector).words().list().map(pair => {
    numbers = pair.split(',').list().filter_map(number => number.to_float())
    Vector { x: numbers[0], y: numbers[1] }
  })
}

test "a player who follows the advice lands a fish, and finds it in the catch and on the chart" {
  set_time_limit(5m)
  tab = push_off()
  weight = helpers.land_a_keeltail(tab)
  hold(tab, "z", 2s)
  expect text_of(tab, "#catch") == "{weight} 1 of 9 fish"
  expect text_of(tab, ".minimap text") == "1 2 2 2 1"

  head_home(tab)
  expect text_of(tab, "#total") == "{weight} 1 of 9 fish"
  expect text_of(tab, "#misses") == "0 pools scared, 0 fish torn free"
  expect tab.texts(css("#landed li")) == ["1 Keeltail {weight}"]
  expect center_of(tab, ".strike circle").distance_to(Vector { x: -54.0, y: 16.0 }) <= 9.0

  tab.click("Fish again")
  expect text_of(tab, "#catch") == "0.0 kg 0 of 9 fish"
}

test "the silk wears through in 40 seconds, and a fish that tears free isn't in the catch" {
  set_time_limit(5m)
  tab = push_off()
  helpers.follow_advice_until(tab, "Keeltail on!")
  wait(20s)
  expect text_of(tab, ".silk") == "Silk 50%"
  wait(20.2s)
  expect text_of(tab, ".advice") == "The silk tore, and the fish is gone."
  head_home(tab)
  expect text_of(tab, "#misses") == "0 pools scared, 1 fish torn free"
  expect text_of(tab, "#total") == "0.0 kg 0 of 9 fish" and tab.count(css(".strike")) == 0
}

test "the chart has each of the three paths, from where it began to where it ended" {
  tab = push_off()
  hold(tab, "up", 6s)
  wait(4.4s)
  last_seen = center_of(tab, "#you")
  head_home(tab)
  expect text_of(tab, "h1") == "Home early"
  expect text_of(tab, "#outline") == "Home Lagoon, 0:10 on the water"

  (canoe, kite, lure) = (drawn_path(tab, "canoe"), drawn_path(tab, "kite"), drawn_path(tab, "lure"))
  expect canoe[0] == Vector { x: -92.0, y: 44.0 }
    and canoe[canoe.size - 1].distance_to(last_seen) < 0.2
  expect kite[0] == Vector { x: -75.1, y: 45.7 } and lure[0] == kite[0]

  // Five seconds in, the canoe has gone farthest north, and the lure least.
  expect canoe[20].y < kite[20].y < lure[20].y
  tab.type("Retrace the trip", "20")
  expect text_of(tab, "#moment") == "Retrace the trip: 0:05"
  expect places_on(tab, ".lines") == [canoe[20], kite[20], lure[20]]

  for i, (name, path) in [("canoe", canoe), ("kite", kite), ("lure", lure)] {
    expect center_of(tab, ".now.of-{name}").distance_to(path[20]) < 0.1
    var length = 0.0
    for at in 1..path.size { length += path[at].distance_to(path[at - 1]) }
    expect helpers.number_in(tab, "#distances li:nth-child({i + 1})").is_near(length, 1.0)
  }
}

// Steers by the small map, with whichever arrow keys point the way.
fn paddle_to(tab: BrowserTab, goal: Vector) {
  for _ in 0..60 {
    way = goal - center_of(tab, "#you")
    if way.length() < 6.0 { return }
    keys = [("left", -way.x), ("right", way.x), ("up", -way.y), ("down", way.y)].filter(
      ((_, along)) => along > way.length() * 0.38
    )
    for (key, _) in keys { tab.key_down(key) }
    wait(1s)
    for (key, _) in keys { tab.key_up(key) }
  }

  panic("the canoe never got there")
}

test "a path that runs far out to sea is all on the chart" {
  set_time_limit(5m)
  tab = push_off()
  tab.set_frame_rate(4)
  tab.resize(200, 400)
  for (x, y) in [(-88.0, -18.0), (-70.0, -50.0), (-38.0, -60.0), (-12.0, -44.0), (-8.0, -12.0)] {
    paddle_to(tab, Vector { x, y })
  }

  for (x, y) in [(56.0, -12.0), (84.0, -8.0), (116.0, -14.0)] { paddle_to(tab, Vector { x, y }) }
  hold(tab, "x", 12s)
  head_home(tab)

  lure = drawn_path(tab, "lure")
  expect lure.any(place => place.x > 170.0)
  box = tab.attribute(css("figure svg[role=img]"), "viewBox") else panic("no chart")
  [west, north, width, height] =
    box.words().list().filter_map(number => number.to_float()) else panic("not a box")
  for place in drawn_path(tab, "canoe") + drawn_path(tab, "kite") + lure {
    expect west < place.x < west + width and north < place.y < north + height
  }
}

test "a scared pool is counted, and marked on the chart" {
  tab = open_game()
  tab.click("Squall Passage")
  tab.click("Push off")
  helpers.scare_the_doorstep(tab)
  head_home(tab)
  expect text_of(tab, "#misses") == "1 pool scared, 0 fish torn free"
  expect tab.attribute(css(".scared text"), "x") == "-45"
}

test "a trip that's given up at once has an empty catch, and fits a phone" {
  tab = push_off()
  head_home(tab)
  expect text_of(tab, "#total") == "0.0 kg 0 of 9 fish"
  expect text_of(tab, "#distances li") == "Canoe 0 m Kite 0 m Lure 0 m"
  expect not tab.overflows_horizontally(css(".backdrop"))
  tab.click("Choose a reef")
  expect tab.is_visible("Push off")
}

test "the trip ends by itself at sunset" {
  set_time_limit(5m)
  tab = push_off()
  tab.resize(120, 120)
  tab.set_frame_rate(4)
  wait(361s)
  expect text_of(tab, "h1") == "The sun has set"
  expect text_of(tab, "#gaits li") == "Sinking 6:00 Skipping 0:00 Flying 0:00 Fish on 0:00"
}

test "a trip that runs out of fish is praised only if all of them were landed" {
  lagoon = reefs.all[0]
  first = Pool { ..lagoon.pools[0], fish: [:keeltail] }
  under_the_canoe = Pool { ..first, water: lagoon.main_channel[0] }
  (pools, wanted) = each(
    ([first].list(), "Every last fish"),
    ([first, under_the_canoe].list(), "The pools are empty"),
  )
  var outing = Trip(Reef { ..lagoon, pools }, 1)
  while outing.ending is none { outing.advance(pilot.steer(outing)) }
  expect outing.shoal.landings.size == 1 and headline(outing) == wanted
}

test "a fish that's on the line when the player heads home is neither landed nor lost"
    with Script = Scripted {} {
  set_time_limit(5m)
  Script.inputs = helpers.piloted(until: 45s).moves
  tab = push_off()
  wait(45s)
  expect text_of(tab, ".silk") == "Silk 93%"
  head_home(tab)
  expect text_of(tab, "h1") == "Home early" and text_of(tab, "#total") == "0.5 kg 1 of 9 fish"
  expect text_of(tab, "#misses") == "0 pools scared, 0 fish torn free"
  expect text_of(tab, "#gaits li:last-child") == "Fish on 0:14"
  expect tab.texts(css(".strike")) == ["1"]
}
