import test_tabs { css, wait }
import ./player { good_word, open_game, open_with_prints, text_of, type_keys }
import ./rules/helpers { press }

with test_tabs

test "the mouse's words absorb every print on the line" {
  tab = open_with_prints()
  type_keys(tab, "the do?")
  words = text_of(tab, "#whisper").strip_prefix("The mouse suggests: ") else panic("no hint")
  type_keys(tab, "{words} ")
  expect text_of(tab, "#prints-gilded li") == "A at line 1, square 6|L at line 1, square 12"
  expect text_of(tab, "#whisper") == ""
}

test "one cheese pays for a whole line" {
  tab = open_with_prints()
  tab.click("Ask the mouse (3 left)")
  type_keys(tab, "the ??")
  expect tab.is_visible("Ask the mouse (2 left)")
}

test "the mouse takes no cheese when it can't help" {
  tab = open_with_prints()
  type_keys(tab, "the cat is lazy ?")
  expect text_of(tab, "#remark") == "The mouse sees no prints ahead on this line."
  expect tab.is_visible("Ask the mouse (3 left)")
}

test "the cat's patience is counted from the latest word" {
  set_time_limit(120s)
  tab = open_with_prints()
  wait(8s)
  type_keys(tab, "a ")
  wait(14s)
  expect tab.count(css("#prints-waiting li")) == 2
  wait(4s)
  expect tab.count(css("#prints-waiting li")) == 3
}

test "a line break with no word doesn't renew the cat's patience" {
  set_time_limit(120s)
  tab = open_with_prints()
  type_keys(tab, "a ")
  wait(6s)
  type_keys(tab, "/")
  wait(8s)
  expect tab.count(css("#prints-waiting li")) == 2
  wait(4s)
  expect tab.count(css("#prints-waiting li")) == 3
}

// The cat takes off for square 6 after a second, and a leap takes just over half of one.
test "the cat turns in the air as soon as the writing needs its square" {
  set_time_limit(120s)
  keys = each("a/a/a/a/", "abcdefghijklmnop")
  tab = open_game()
  tab.set_frame_rate(20)
  wait(1100ms)
  expect tab.count(css("#prints-waiting li")) == 0
  type_keys(tab, keys)
  wait(700ms)

  // If it weren't told, it would only have turned on reaching square 6, and would still be flying.
  expect tab.count(css("#prints-waiting li")) == 1
  expect not text_of(tab, "#prints-waiting li").contains("line 1,")
}

test "the cat keeps its course if the writing leaves room for its print" {
  tab = open_game()
  tab.set_frame_rate(20)
  wait(1100ms)
  type_keys(tab, "<")
  wait(500ms)

  // A leap that began with that key wouldn't have ended yet.
  expect text_of(tab, "#prints-waiting li") == "A at line 1, square 6"
}

test "Matins earns three stars at eight keys a second" {
  set_time_limit(180s)
  tab = open_game()
  tab.set_frame_rate(8)
  tab.click("Matins")
  var mirror = Manuscript()
  while not mirror.is_full() {
    word = good_word(tab, mirror)
    key = if mirror.typed == word { " " } else { "{Char(word[mirror.typed.size])}" }
    type_keys(tab, key)
    press(edit mirror, key)
    wait(125ms)
  }

  expect text_of(tab, ".colophon .rating") == "★★★"
}
