import test_tabs { css, wait }
import ./helpers { Scripted, center_of, head_home, hold, open_game, push_off, text_of }
import ./rules/pilot
import ./rules/reef { Pool, Reef }
import ./rules/reefs
import ./rules/vector { Vector }
import ./script { Script }

with test_tabs

test "a player who follows the advice lands a fish, and finds it in the catch and on the chart" {
  set_time_limit(5m)
  tab = push_off()
  weight = helpers.land_a_keeltail(tab)
  hold(tab, "z", 2s)
  expect text_of(tab, "#catch") == "{weight} 1 of 9 fish"
  expect text_of(tab, ".minimap text") == "1 2 2 2 1"

  head_home(tab)
  expect text_of(tab, "#total") == "{weight} 1 of 9 fish"
  expect text_of(tab, "#misses") == "0 pools scared, 0 fish torn free"
  expect tab.texts(css("#landed li")) == ["1 Keeltail {weight}"]
  expect center_of(tab, ".strike circle").distance_to(Vector { x: -54.0, y: 16.0 }) <= 9.0

  tab.click("Fish again")
  expect text_of(tab, "#catch") == "0.0 kg 0 of 9 fish"
}

test "the silk wears through in 40 seconds, and a fish that tears free isn't in the catch" {
  set_time_limit(5m)
  tab = push_off()
  helpers.follow_advice_until(tab, "Keeltail on!")
  wait(20s)
  expect text_of(tab, ".silk") == "Silk 50%"
  wait(20.2s)
  expect text_of(tab, ".advice") == "The silk tore, and the fish is gone."
  head_home(tab)
  expect text_of(tab, "#misses") == "0 pools scared, 1 fish torn free"
  expect text_of(tab, "#total") == "0.0 kg 0 of 9 fish" and tab.count(css(".strike")) == 0
}

test "a scared pool is counted, and marked on the chart" {
  tab = open_game()
  tab.click("Squall Passage")
  tab.click("Push off")
  helpers.scare_the_doorstep(tab)
  head_home(tab)
  expect text_of(tab, "#misses") == "1 pool scared, 0 fish torn free"
  expect tab.attribute(css(".scared text"), "x") == "-45"
}

test "a trip that's given up at once has an empty catch, and fits a phone" {
  tab = push_off()
  head_home(tab)
  expect text_of(tab, "#total") == "0.0 kg 0 of 9 fish"
  expect text_of(tab, "#distances li") == "Canoe 0 m Kite 0 m Lure 0 m"
  expect not tab.overflows_horizontally(css(".backdrop"))
  tab.click("Choose a reef")
  expect tab.is_visible("Push off")
}

test "the trip ends by itself at sunset" {
  set_time_limit(5m)
  tab = push_off()
  tab.resize(120, 120)
  tab.set_frame_rate(4)
  wait(361s)
  expect text_of(tab, "h1") == "The sun has set"
  expect text_of(tab, "#gaits li") == "Sinking 6:00 Skipping 0:00 Flying 0:00 Fish on 0:00"
}

test "a trip that runs out of fish is praised only if all of them were landed" {
  lagoon = reefs.all[0]
  first = Pool { ..lagoon.pools[0], fish: [:keeltail] }
  under_the_canoe = Pool { ..first, water: lagoon.main_channel[0] }
  (pools, wanted) = each(
    ([first].list(), "Every last fish"),
    ([first, under_the_canoe].list(), "The pools are empty"),
  )
  var outing = Trip(Reef { ..lagoon, pools }, 1)
  while outing.ending is none { outing.advance(pilot.steer(outing)) }
  expect outing.shoal.landings.size == 1 and headline(outing) == wanted
}

test "a fish that's on the line when the player heads home is neither landed nor lost"
    with Script = Scripted {} {
  set_time_limit(5m)
  Script.inputs = helpers.piloted(until: 45s).moves
  tab = push_off()
  wait(45s)
  expect text_of(tab, ".silk") == "Silk 93%"
  head_home(tab)
  expect text_of(tab, "h1") == "Home early" and text_of(tab, "#total") == "0.5 kg 1 of 9 fish"
  expect text_of(tab, "#misses") == "0 pools scared, 0 fish torn free"
  expect text_of(tab, "#gaits li:last-child") == "Fish on 0:14"
  expect tab.texts(css(".strike")) == ["1"]
}
