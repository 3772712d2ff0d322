// What the page tests share.
import test_tabs { BrowserTab, css, open_tab, wait }

pub fn open_game() -> BrowserTab {
  tab = open_tab("/")
  tab.set_frame_rate(4)
  tab
}

// Presses each key in turn, where "/" stands for Enter and "<" for Backspace.
pub fn type_keys(tab: BrowserTab, keys: Str) {
  for key in keys.chars {
    match key {
      ' ' => tab.press("space")
      '/' => tab.press("enter")
      '<' => tab.press("backspace")
      else => tab.press("{key}")
    }
  }
}

pub fn text_of(tab: BrowserTab, selector: Str) -> Text { tab.texts(css(selector)).join("|") }

// A test's random numbers are always the same. The cat begins with an A in square 6 of the first
// line and an L in square 12, which "the cat is lazy" happens to absorb.
pub fn open_with_prints() -> BrowserTab {
  tab = open_game()
  wait(5s)
  expect text_of(tab, "#prints-waiting li") == "A at line 1, square 6|L at line 1, square 12"
  tab
}
