import test_tabs { css }
import ./helpers { head_home, land_a_keeltail, open_game, text_of }

with test_tabs

test "a heavier catch becomes its reef's best, and an empty trip doesn't erase it" {
  set_time_limit(5m)
  tab = open_game()
  tab.store(:local, "bests", `{"grams_by_reef":{"Home Lagoon":300,"The Braids":9100}}`)
  tab.click("Push off")
  weight = land_a_keeltail(tab)
  head_home(tab)
  expect text_of(tab, "#best") == "Your best catch here yet!"

  tab.click("Fish again")
  head_home(tab)
  expect text_of(tab, "#best") == "Your best here is {weight}."
  tab.reload()
  expect tab.texts(css(".reefs small")) == ["Best: {weight}", "Best: 9.1 kg", "No catch yet"]
}
