import test_tabs
import ./helpers { push_off, text_of }

with test_tabs

test "Ctrl or Command keeps a key from pausing, and Alt or Shift doesn't" {
  tab = push_off()
  for shortcut in ["ctrl+p", "meta+p", "ctrl+escape"] {
    tab.press(shortcut)
    expect not tab.is_visible("Keep fishing")
  }

  for shortcut in ["alt+p", "shift+p"] {
    tab.press(shortcut)
    expect tab.is_visible("Keep fishing")
    tab.click("Keep fishing")
  }
}

test "Ctrl or Alt keeps a key from working the reel, and Shift doesn't" {
  tab = push_off()
  for (modifier, lit) in [("ctrl", ""), ("alt", ""), ("shift", "Let out X")] {
    tab.key_down(modifier)
    tab.key_down("x")
    expect text_of(tab, ".held") == lit
    tab.key_up("x")
    tab.key_up(modifier)
  }
}

test "E lets line out too, and Q hauls it in" {
  tab = push_off()
  for (key, lit) in [("e", "Let out X"), ("q", "Haul in Z")] {
    tab.key_down(key)
    expect text_of(tab, ".held") == lit
    tab.key_up(key)
  }
}
