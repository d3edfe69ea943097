import test_tabs { BrowserTab, becomes_true, css, open_blank_tab, wait }
import ./rules/vector { Vector }

// A small window and few frames make a long trip quick to test.
pub fn open_game() -> BrowserTab {
  tab = open_blank_tab()
  tab.resize(390, 700)
  tab.visit("/")
  tab.set_frame_rate(5)
  tab
}

pub fn push_off() -> BrowserTab {
  tab = open_game()
  tab.click("Push off")
  tab
}

pub fn text_of(tab: BrowserTab, selector: Str) -> Text { tab.texts(css(selector)).join(" ") }

// The first number in an element's text.
pub fn number_in(tab: BrowserTab, selector: Str) -> F64 {
  text_of(tab, selector).words().list().filter_map(word => word.to_float())[0]
}

// Where a circle is on a map.
pub fn center_of(tab: BrowserTab, selector: Str) -> Vector {
  x = tab.attribute(css(selector), "cx")?.to_float() else panic("no cx")
  y = tab.attribute(css(selector), "cy")?.to_float() else panic("no cy")
  Vector { x, y }
}

// Paddles from the start of Squall Passage straight at its first pool.
pub fn scare_the_doorstep(tab: BrowserTab) {
  tab.key_down("right")
  wait(5s)
  tab.key_down("down")
  fled = "Your ripples reached The Doorstep. Its fish have fled."
  expect becomes_true(10s, () => text_of(tab, ".advice") == fled)
}

pub fn hold(tab: BrowserTab, key: Str, time: Duration) {
  tab.key_down(key)
  wait(time)
  tab.key_up(key)
}

// Paddles up to Home Lagoon's first pool, and then only does as the page says, until it says this.
pub fn follow_advice_until(tab: BrowserTab, news: Str) {
  hold(tab, "up", 5.4s)
  for _ in 0..250 {
    said = text_of(tab, ".advice")
    if said.starts_with(news) { return }
    if said.contains("Let out") {
      hold(tab, "x", 400ms)
    } else if said.contains("Haul in") {
      hold(tab, "z", 400ms)
    } else {
      wait(400ms)
    }
  }

  panic("the page never said {news}")
}

// Returns the weight that the page announced.
pub fn land_a_keeltail(tab: BrowserTab) -> Text {
  follow_advice_until(tab, "Keeltail landed: ")
  "{number_in(tab, ".advice")} kg"
}

pub fn head_home(tab: BrowserTab) {
  tab.click("Pause")
  tab.click("Head home")
}
