import test_tabs { BrowserTab, becomes_true, css, wait }
import ./player { open_game, open_with_prints, text_of, type_keys, waiting_prints }

with test_tabs

// The color at a point of the picture, which is 1,000 units wide.
fn color_at(tab: BrowserTab, x: Int, y: Int) -> Text {
  scale = tab.bounding_box(css("canvas")).width / 1000.0
  color = tab.color_at(css("canvas"), F64(x) * scale, F64(y) * scale)
  "#{color.r.hex(2)}{color.g.hex(2)}{color.b.hex(2)}"
}

// The color just to the left of the letter in one of the first line's squares, counted from 1.
fn color_in(tab: BrowserTab, square: Int) -> Text { color_at(tab, 50 + 46 * square, 144) }

test "a print turns gold under the right letter, and blossoms once its word is inked" {
  tab = open_with_prints()
  expect color_in(tab, 6) == paint.ink and color_in(tab, 12) == paint.ink
  expect color_in(tab, 5) != paint.ink and color_in(tab, 7) != paint.ink
  type_keys(tab, "the cat")
  wait(1s)
  expect color_in(tab, 6) == "#b07d0a" and text_of(tab, "#prints-gilded li") == ""
  type_keys(tab, " ")
  wait(5s)
  expect color_in(tab, 6) == paint.vermilion and color_at(tab, 360, 141) == paint.gold
  expect text_of(tab, "#prints-gilded li") == "A at line 1, square 6"
}

test "a wrong letter is only a warning until its word is inked" {
  tab = open_with_prints()
  type_keys(tab, "the dog")
  wait(1s)
  expect color_in(tab, 6) == paint.vermilion
  type_keys(tab, "<<")
  wait(1s)
  expect color_in(tab, 6) == paint.ink
  type_keys(tab, "og ")
  wait(5s)
  expect color_in(tab, 6) == "#4a3629"
  expect text_of(tab, "#prints-blotted li") == "A at line 1, square 6"
}

test "a space on a print blots it, and so does a line break before one" {
  tab = open_with_prints()
  type_keys(tab, "quill ")
  expect text_of(tab, "#prints-blotted li") == "A at line 1, square 6"
  type_keys(tab, "/")
  expect text_of(tab, "#prints-blotted li") == "A at line 1, square 6|L at line 1, square 12"
}

test "the cat leaves its puddle to make a print, and comes back" {
  tab = open_with_prints()
  ginger = "#e58e35"
  expect color_at(tab, 790, 628) == ginger
  type_keys(tab, "the cat ")
  expect becomes_true(5s, () => tab.count(css("#prints-waiting li")) == 2)
  expect color_at(tab, 790, 628) != ginger
  wait(3s)
  expect color_at(tab, 790, 628) == ginger
}

test "each gilded print opens one flower in the margin" {
  tab = open_with_prints()
  expect color_at(tab, 188, 68) == paint.vellum
  type_keys(tab, "the cat ")
  wait(2s)
  expect color_at(tab, 188, 68) == paint.gold and color_at(tab, 812, 68) == paint.vellum
}

test "a hint takes a piece of cheese from the margin" {
  tab = open_with_prints()
  cheese = "#f2c13d"
  expect color_at(tab, 298, 654) == cheese
  type_keys(tab, "?")
  wait(1s)
  expect color_at(tab, 298, 654) != cheese and color_at(tab, 256, 654) == cheese
}

test "capitals outlast a change in the window's size, but not a fresh page" {
  tab = open_with_prints()
  type_keys(tab, "the cat ")
  wait(5s)
  tab.resize(1700, 1000)
  wait(1s)
  expect color_in(tab, 6) == paint.vermilion
  tab.click("Lauds")
  tab.click("Start afresh")
  wait(500ms)
  expect color_in(tab, 6) != paint.vermilion
}

test "a letter is drawn in its own square: blue while it's typed, and dark once it's inked" {
  tab = open_with_prints()
  type_keys(tab, "a i")
  wait(1s)
  expect color_at(tab, 201, 143) == paint.wet_ink and color_at(tab, 247, 143) != paint.wet_ink
  type_keys(tab, "qq")
  wait(1s)
  expect color_at(tab, 201, 143) == paint.vermilion
  type_keys(tab, "<< ")
  wait(1s)
  expect color_at(tab, 201, 143) == paint.ink
}

// The color this far from the middle of a square, which is numbered as in the rules.
fn color_near(tab: BrowserTab, square: Int, x: Int, y: Int) -> Text {
  color_at(tab, 109 + 46 * (square % 18) + x, 141 + 60 * (square / 18) + y)
}

test "far down the page, the cat stands on its print, and a blot is left in that square" {
  set_time_limit(120s)
  tab = open_game()
  type_keys(tab, "a/a/a/a/")
  expect becomes_true(5s, () => tab.count(css("#prints-waiting li")) == 1)
  square = waiting_prints(tab)[0].square
  expect [-60, -50, -40, -30].any(y => color_near(tab, square, 0, y) == "#e58e35")
  type_keys(tab, "a/a/a/")
  wait(3s)
  expect color_near(tab, square, 0, 0) == "#4a3629"
}

test "the square where the next letter goes is underlined" {
  set_time_limit(120s)
  tab = open_with_prints()
  expect color_near(tab, 0, 0, 23) == paint.wet_ink
  type_keys(tab, "a/a/the ca")
  wait(250ms)
  expect [0, 41, 42, 43].filter(square => color_near(tab, square, 0, 23) == paint.wet_ink) == [42]
}
