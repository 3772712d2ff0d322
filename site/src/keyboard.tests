import test_tabs { css }
import ./player { open_touch_screen, text_of }

with test_tabs

test "a phone can write by taps alone" {
  tab = open_touch_screen((360, 700))
  for key in ["Letter z", "Letter o", "Letter o", "Letter p", "Erase", "Ink the word"] {
    tab.tap(key)
  }

  for key in ["End the line", "Letter a"] { tab.tap(key) }
  expect text_of(tab, "#lines li") == "zoo"
  expect text_of(tab, "#draft") == "Typing “a” at line 2, square 1"
}

test "each letter has a key that types it" {
  set_time_limit(120s)
  tab = open_touch_screen((360, 700))
  for letters in ["abcdefghijklm", "nopqrstuvwxyz"] {
    for letter in letters.chars { tab.tap(css(".letters button", text: "{letter}")) }
    expect text_of(tab, "#draft") == "Typing “{letters}” at line 1, square 1"
    tab.press("escape")
  }
}
