// What the page tests share.
import test_tabs { BrowserTab, css, open_tab }

pub fn open_game() -> BrowserTab {
  tab = open_tab("/")
  tab.set_frame_rate(4)
  tab
}

// Presses each key in turn, where "/" stands for Enter and "<" for Backspace.
pub fn type_keys(tab: BrowserTab, keys: Str) {
  for key in keys.chars {
    match key {
      ' ' => tab.press("space")
      '/' => tab.press("enter")
      '<' => tab.press("backspace")
      else => tab.press("{key}")
    }
  }
}

pub fn text_of(tab: BrowserTab, selector: Str) -> Text { tab.texts(css(selector)).join("|") }
