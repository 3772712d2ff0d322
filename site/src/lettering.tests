// What a player would read on the canvas.
import test_tabs { BrowserTab, TestColor, becomes_true, css, wait }
import ./picture { Picture }
import ./player {
  first_message, open_commission, open_game, open_touch_screen, open_with_prints, play_good_word,
  screens, type_keys, waiting_prints,
}
import ./reader { Hand, Mark, Reader, contrast, difference }
import ./rules/grid { Print }
import ./rules/helpers { page_after }
import ./stored { come_back_to, page_with, print_at }

with test_tabs

fn expect_shown(tab: BrowserTab, hand: Hand, print: Print) {
  shown = Reader(tab).letter(hand, print.square / 18 + 1, print.square % 18 + 1)
  expect shown == "{Char(print.letter)}".upper_ascii()
}

test "each of the small letters is inked in its own square, on its own line" {
  set_time_limit(180s)
  tab = open_game()
  lines = ["the quick", "brown", "fox", "jumps", "over", "a lazy", "dog"]
  type_keys(tab, lines.join("/") + "/")
  wait(1s)
  for i, line in lines {
    expect Reader(tab).text(:inked, i + 1, 1, line.size + 1) == "{line} "
  }
}

test "the word being typed is drawn whole on the next line once it outgrows its own" {
  set_time_limit(180s)
  tab = open_game()
  reader = Reader(tab)
  type_keys(tab, "a/the cat is not bad")

  // The cat hurries after so many keys at once, and stands in front of the word for a moment.
  wait(5s)
  expect reader.text(:typed, 2, 16, 18) == "bad" and reader.text(:typed, 3, 1, 1) == " "
  type_keys(tab, "g")
  wait(250ms)
  expect reader.text(:typed, 2, 16, 18) == "   " and reader.text(:typed, 3, 1, 4) == "badg"
}

test "a paw print shows its letter, and so does the capital that it becomes" {
  set_time_limit(180s)
  tab = open_with_prints()
  reader = Reader(tab)
  expect reader.letter(:stamped, 1, 6) == "A" and reader.letter(:stamped, 1, 12) == "L"
  type_keys(tab, "the cat is lazy/a/a/a/a/a/a/")
  wait(2s)
  expect reader.letter(:gilded, 1, 6) == "A" and reader.letter(:gilded, 1, 12) == "L"
}

test "capitals below the first line are drawn in their own squares too" {
  set_time_limit(180s)
  tab = open_game()
  type_keys(tab, "a/a/a/a/a/a/")
  var mirror = page_after("a/a/a/a/a/a/")
  wait(6s)
  prints = waiting_prints(tab)
  while not mirror.is_full() { play_good_word(tab, edit mirror) }
  wait(3s)
  expect prints.size >= 3
  for print in prints { expect_shown(tab, :gilded, print) }
}

test "each of the 26 letters can be read on a paw print" {
  set_time_limit(300s)
  tab = open_game()

  // These letters are small, so they're read from a sharper screen.
  tab.resize(1280, 800, pixel_ratio: 2.0)
  var seen = Set<u8>()
  while seen.size < 26 {
    tab.click("Matins")
    wait(10s)
    for print in waiting_prints(tab) {
      if seen.has(print.letter) { continue }
      seen.add(print.letter)
      expect_shown(tab, :stamped, print)
    }
  }
}

test "the mouse pencils its words into the squares where they'd be written" {
  set_time_limit(180s)
  tab = open_with_prints()
  reader = Reader(tab)
  expect reader.text(:pencilled, 1, 7, 8) == "  "
  type_keys(tab, "?")
  wait(500ms)
  hint = tab.texts(css("#whisper"))[0].replace("The mouse suggests: ", "") + " "

  // The paws hide the letters in squares 6 and 12.
  expect reader.text(:pencilled, 1, 1, 5) == hint[..5]
  expect reader.text(:pencilled, 1, 7, 11) == hint[6..11]
  expect reader.text(:pencilled, 1, 13, hint.size) == hint[12..]
}

test "the empty squares up to the next print are numbered from the start of the word" {
  set_time_limit(180s)
  tab = open_with_prints()
  reader = Reader(tab)
  type_keys(tab, "abcdef")
  wait(500ms)

  // These are 8, 9, 10 and 11, and there's none past the print.
  expect [8, 9, 10, 11, 13].map(square => reader.digits(1, square)) == [1, 1, 2, 2, 0]
  type_keys(tab, "<<<<< bcde")
  wait(500ms)
  expect [8, 9, 10, 11, 13].map(square => reader.digits(1, square)) == [1, 1, 1, 1, 0]
}

// Figures are about two thirds as tall as the size of their type.
fn type_size(tab: BrowserTab, mark: Mark) -> F64 {
  1.5 * mark.height * tab.bounding_box(css("canvas")).width / 1000.0
}

test "on a phone, the numbers are dark, and at least ten pixels in size" {
  set_time_limit(120s)
  tab = open_with_prints()
  tab.resize(390, 700)
  wait(500ms)
  mark = Reader(tab).mark(1, 3)
  expect type_size(tab, mark) >= 10.0

  // The cursor shades the first square.
  for square in [1, 3] {
    expect contrast(mark.darkest, Reader(tab).color(1, square, -20.0, -20.0)) >= 4.5
  }
}

test "on every screen, a number is dark, large enough, inside its square and unlike any writing" {
  set_time_limit(300s)
  tab = open_touch_screen()
  wait(5s)
  for (width, height) in screens {
    tab.resize(width, height)
    wait(500ms)

    // This one has two digits, and a square reaches 23 units from its middle.
    mark = Reader(tab).mark(1, 10)
    expect type_size(tab, mark) >= 10.0 and 6.0 <= mark.reach <= 21.0
    expect contrast(mark.darkest, Reader(tab).color(1, 10, -20.0, -20.0)) >= 4.5
    expect Hand.all.all(hand => difference(mark.darkest, hand.color) >= 120)
  }
}

test "the eleven squares before a print show 1 to 11, in order" {
  set_time_limit(180s)
  tab = open_game()
  come_back_to(tab, page_with([print_at('l', 1, 12)]))
  tab.resize(1280, 800, pixel_ratio: 2.0)
  wait(500ms)
  expect waiting_prints(tab) == [print_at('l', 1, 12)]
  for square in 1..=11 { expect Reader(tab).number(1, square) == "{square}" }
}

test "the saved picture shows the finished page, with its capital and its blot" {
  set_time_limit(180s)
  tab = open_with_prints()
  type_keys(tab, "the cat/quick/brown fox/jumps/over a/lazy/dog/")
  wait(2s)

  // One that has just come back has to be ready too.
  if each(false, true) {
    tab.reload()
    wait(500ms)
  }

  tab.click("Save a picture")
  expect becomes_true(5s, () => tab.downloads().size == 1)
  saved = Picture(tab.downloads()[0].body)
  expect (saved.width, saved.height) == (1000, 700)
  reader = Reader.of_saved(saved)
  expect reader.text(:inked, 1, 1, 5) == "the c" and reader.text(:inked, 1, 7, 8) == "t "
  expect reader.letter(:gilded, 1, 6) == "A"
  expect reader.color(1, 12, 0.0, 0.0) == TestColor { r: 0x4a, g: 0x36, b: 0x29, a: 255 }
  for i, line in ["quick", "brown fox", "jumps", "over a", "lazy", "dog"] {
    expect reader.text(:inked, i + 2, 1, 18) == line.pad_end(18)
  }
}

test "only the word that delivers a line's turns red, and not until it's inked" {
  set_time_limit(180s)
  tab = open_commission()
  reader = Reader(tab)
  type_keys(tab, "cats never never leave")
  wait(6s)
  expect reader.text(:delivered, 1, 1, 16) == "     never      "
  expect reader.text(:inked, 1, 1, 16) == "cats       never"
  expect reader.underlines(1) == "     _____        "
  expect reader.text(:typed, 2, 1, 5) == "leave" and reader.underlines(2).is_blank()
}

test "in the saved picture, each delivered word is red and underlined, and no other is" {
  set_time_limit(300s)
  tab = open_touch_screen((390, 700))

  // The N will be gilded, and the S will be a blot in "cream".
  come_back_to(tab, page_with([print_at('n', 1, 13), print_at('s', 4, 4)], first_message))
  type_keys(tab, "the cat and never leave leave/cat/cream/so near/then/cats cat/")
  wait(2s)
  tab.click("Save a picture")
  expect becomes_true(5s, () => tab.downloads().size == 1)
  reader = Reader.of_saved(Picture(tab.downloads()[0].body))
  ruled = ["            _____", "_____", "", "_____", "   ____", "", "     ___"]
  for i, marks in ruled { expect reader.underlines(i + 1) == marks.pad_end(18) }
  expect reader.letter(:gilded, 1, 13) == "N" and reader.text(:delivered, 1, 14, 17) == "ever"
  expect reader.color(4, 4, 0.0, 0.0) == TestColor { r: 0x4a, g: 0x36, b: 0x29, a: 255 }
  expect reader.text(:delivered, 4, 1, 3) == "cre"
    and reader.text(:inked, 1, 1, 11) == "the cat and"
  for (line, red, black) in [
    (2, "leave", "      leave"), (3, "", "cat"), (5, "   near", "so"), (6, "", "then"),
    (7, "     cat", "cats"),
  ] {
    expect reader.text(:delivered, line, 1, 11) == red.pad_end(11)
    expect reader.text(:inked, line, 1, 11) == black.pad_end(11)
  }
}
