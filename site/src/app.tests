import test_tabs { BrowserTab, wait }
import ./player { begin_own, open_game, open_with_prints, text_of, type_keys }

with test_tabs

// Keeps a key down for long enough that it repeats.
fn hold(tab: BrowserTab, key: Str) {
  tab.key_down(key)
  for _ in 0..2 { tab.key_repeat(key) }
  tab.key_up(key)
}

// No print can land in the first three squares, which are all that the points here depend on.
test "README.md's first line goes as it says, however far the cat has got" {
  set_time_limit(120s)
  pause = each(0s, 1s, 5s)
  tab = open_game()
  wait(pause)
  type_keys(tab, "my ")
  expect text_of(tab, ".ledger dd") == "2|0 of 10|0"
  wait(pause)
  type_keys(tab, "zz")
  expect text_of(tab, "#remark") == "No listed word starts with “zz”."
  tab.press("escape")
  wait(pause)
  type_keys(tab, "cat/")
  expect text_of(tab, "#lines li") == "my cat"
  expect not text_of(tab, "#prints-waiting li").contains("line 1,")
}

test "words are typed in reading order, and one that's too long moves down" {
  tab = open_game()
  type_keys(tab, "the cat is a scribe/of s")
  expect text_of(tab, "#lines li") == "the cat is a|scribe|of"
  expect text_of(tab, "#draft") == "Typing “s” at line 3, square 4"
}

test "a word that isn't listed is explained, and can be mended" {
  tab = open_game()
  type_keys(tab, "teh ")
  expect text_of(tab, "#remark") == "“teh” is not in the word list. Backspace takes it back."
  type_keys(tab, "<<he dgo")
  tab.press("escape")
  type_keys(tab, "dog ")
  expect text_of(tab, "#lines li") == "the dog"
}

test "a second Space or Enter uses up no squares" {
  tab = open_game()
  type_keys(tab, "a  cat//")
  expect text_of(tab, "#remark") == "This is already a new line."
  expect text_of(tab, "#draft") == "Typing “” at line 2, square 1"
}

test "capitals count as letters, but digits and shortcuts don't" {
  tab = open_game()
  for key in ["shift+a", "7", "ctrl+c", "left", "t"] { tab.press(key) }
  expect text_of(tab, "#draft") == "Typing “at” at line 1, square 1"
}

test "the sound stays off once it's turned off, and its button doesn't swallow the next Space" {
  tab = open_game()
  type_keys(tab, "hush")
  expect tab.attribute("Sound", "aria-pressed") == "true"
  tab.click("Sound")
  type_keys(tab, " ")
  expect text_of(tab, "#lines li") == "hush"
  tab.reload()
  expect tab.attribute("Sound", "aria-pressed") == "false"
}

test "Enter on a focused button presses it, and doesn't end the line" {
  tab = open_game()
  type_keys(tab, "hush ")
  tab.press_in("Sound", "enter")
  expect tab.attribute("Sound", "aria-pressed") == "false"
  expect text_of(tab, "#draft") == "Typing “” at line 1, square 6"
}

test "holding Enter on a suggested word doesn't go on to end the line" {
  tab = open_with_prints()
  tab.focus("a")
  hold(tab, "enter")
  expect text_of(tab, "#draft") == "Typing “” at line 1, square 3"
  expect text_of(tab, "#prints-blotted li") == ""
}

test "holding a key on any button writes just what pressing it does" {
  set_time_limit(180s)
  key = each("enter", "space")
  (opener, button, typed, square) = each(
    ("", "a", "", 7),
    ("", "Sound", "a", 5),
    ("", "Erase", "", 5),
    ("", "Ink the word", "", 7),
    ("", "Ask the mouse (3 left)", "a", 5),
    ("Matins", "Keep writing", "a", 5),
    ("Commissions", "Back to the page", "a", 5),
    ("How to play", "Back to the page", "a", 5),
  )
  tab = open_game()
  type_keys(tab, "the a")
  if opener != "" { tab.click(opener) }
  tab.focus(button)
  hold(tab, key)
  expect text_of(tab, "#draft") == "Typing “{typed}” at line 1, square {square}"
}

test "holding the key that ends a change of word leaves the typing alone" {
  set_time_limit(120s)
  (key, first_word) = each(("enter", "merry"), ("escape", "happy"))
  tab = open_game()
  begin_own(tab)
  type_keys(tab, "the a")
  tab.click("Change “happy”, owed on line 1")
  type_keys(tab, "merry")
  hold(tab, key)
  expect text_of(tab, "#draft") == "Typing “a” at line 1, square 5"
  expect text_of(tab, ".errand .is-current i") == first_word and text_of(tab, "dialog") == ""
}

test "Backspace repeats while it's held" {
  tab = open_game()
  type_keys(tab, "quill")
  hold(tab, "backspace")
  expect text_of(tab, "#draft") == "Typing “qu” at line 1, square 1"
}

test "random clicks and keys never break the page" {
  set_time_limit(120s)
  open_game().run_random_steps(60)
}
