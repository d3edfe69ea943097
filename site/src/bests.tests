import test_tabs { css }
import ./helpers { head_home, land_a_keeltail, open_game, text_of }

with test_tabs

test "a heavier catch becomes its reef's best, and an empty trip doesn't erase it" {
  set_time_limit(5m)
  tab = open_game()
  tab.store(:local, "bests", `{"grams_by_reef":{"Home Lagoon":300,"The Braids":9100}}`)
  tab.click("Push off")
  weight = land_a_keeltail(tab)
  head_home(tab)
  expect text_of(tab, "#best") == "Your best catch here yet!"

  tab.click("Fish again")
  head_home(tab)
  expect text_of(tab, "#best") == "Your best here is {weight}."
  tab.reload()
  expect tab.texts(css(".reefs small")) == ["Best: {weight}", "Best: 9.1 kg", "No catch yet"]
}

test "a catch is shown even if what's saved is unreadable, and nothing more can be saved" {
  set_time_limit(5m)
  tab = open_game()
  tab.store(:local, "bests", `{"grams_by_reef":{"Home Lagoon":"a lot`)
  tab.reload()
  expect tab.texts(css(".reefs small")) == ["No catch yet", "No catch yet", "No catch yet"]

  tab.set_storage_full(true)
  tab.click("Push off")
  weight = land_a_keeltail(tab)
  head_home(tab)
  expect text_of(tab, "#total") == "{weight} 1 of 9 fish"
}

test "a heavier best that another tab sets during a trip is kept" {
  set_time_limit(5m)
  tab = helpers.push_off()
  _ = land_a_keeltail(tab)
  tab.store(:local, "bests", `{"grams_by_reef":{"Home Lagoon":900}}`, is_heard: false)
  head_home(tab)
  expect text_of(tab, "#best") == "Your best here is 0.9 kg."
  tab.reload()
  expect tab.texts(css(".reefs small"))[0] == "Best: 0.9 kg"
}
