import test_tabs { BrowserTab, css, open_blank_tab }

// A small window and few frames make a long trip quick to test.
pub fn open_game() -> BrowserTab {
  tab = open_blank_tab()
  tab.resize(390, 700)
  tab.visit("/")
  tab.set_frame_rate(5)
  tab
}

pub fn push_off() -> BrowserTab {
  tab = open_game()
  tab.click("Push off")
  tab
}

pub fn text_of(tab: BrowserTab, selector: Str) -> Text { tab.texts(css(selector)).join(" ") }

// The first number in an element's text.
pub fn number_in(tab: BrowserTab, selector: Str) -> F64 {
  text_of(tab, selector).words().list().filter_map(word => word.to_float())[0]
}
