import test_tabs { wait }
import ./helpers { push_off, text_of }

with test_tabs

test "no daylight is lost while the tab is hidden" {
  tab = push_off()
  tab.hide()
  wait(2m)
  tab.show()
  wait(400ms)
  expect text_of(tab, "#daylight") == "6:00 to sunset"
}

test "a frame that stalls costs a quarter of a second, however long it took" {
  tab = push_off()
  tab.set_frame_rate(1)
  wait(22s)
  expect text_of(tab, "#daylight") == "5:55 to sunset"
}
