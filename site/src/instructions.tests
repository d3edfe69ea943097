import test_tabs
import ./helpers { text_of }

with test_tabs

test "the instructions give the button and its key, on the first screen and in a pause" {
  tab = helpers.open_game()
  line = ".instructions li:last-child"
  expect text_of(tab, line).starts_with("Show me H lets the pilot fish until you take over.")
  tab.click("Push off")
  tab.click("Pause")
  expect text_of(tab, line).starts_with("Show me H lets the pilot fish until you take over.")
}
