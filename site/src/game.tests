import test_tabs { BrowserTab, becomes_true, css, wait }
import ./helpers { Scripted, open_game, piloted, text_of }

with test_tabs, Script = Scripted {}

test "the page plays trip A just as the rules do" {
  set_time_limit(5m)
  tab = open_game()
  tab.resize(120, 120)
  tab.set_frame_rate(4)
  Script.inputs = piloted().1
  tab.click("Push off")
  wait(306s)
  expect text_of(tab, "#total") == "15.3 kg 9 of 9 fish"
  expect text_of(tab, "#outline") == "Home Lagoon, 5:05 on the water"
}
