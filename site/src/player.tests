// What the page tests share.
import test_tabs { BrowserTab, css, open_blank_tab, open_tab, wait }
import ./rules/delivery
import ./rules/grid { Print, line_of }
import ./rules/helpers { press }
import ./rules/manuscript { Manuscript }
import ./rules/planner

// The windows of some phones and tablets, upright and on their sides.
pub const screens: List<(Int, Int)> = [
  (320, 568), (360, 600), (390, 660), (390, 700), (600, 600), (700, 720), (820, 1100),
  (568, 300), (667, 330), (800, 360), (932, 400), (880, 680), (960, 540), (1024, 690), (1180, 740),
  (1366, 940),
]

pub fn open_game() -> BrowserTab {
  tab = open_tab("/")
  tab.set_frame_rate(4)
  tab
}

pub fn open_touch_screen(size: (Int, Int)? = none) -> BrowserTab {
  tab = open_blank_tab()
  tab.add_touch_screen()
  if size is some((width, height)) { tab.resize(width, height) }
  tab.visit("/")
  tab.set_frame_rate(4)
  tab
}

// Presses each key in turn, where "/" stands for Enter and "<" for Backspace.
pub fn type_keys(tab: BrowserTab, keys: Str) {
  for key in keys.chars {
    match key {
      ' ' => tab.press("space")
      '/' => tab.press("enter")
      '<' => tab.press("backspace")
      else => tab.press("{key}")
    }
  }
}

pub fn text_of(tab: BrowserTab, selector: Str) -> Text { tab.texts(css(selector)).join("|") }

// All that's on the desk: the folio, the writing, the prints, any hint, the score and the cheese.
pub fn desk_of(tab: BrowserTab) -> List<Text> {
  parts = [
    "[aria-current=true]", "#lines li", "#draft", "#prints-waiting li", "#prints-gilded li",
    "#prints-blotted li", "#whisper", ".ledger dd", "aside > button", ".colophon",
    ".errand li",
  ]
  parts.map(part => text_of(tab, part))
}

// A test's random numbers are always the same. The cat begins with an A in square 6 of the first
// line and an L in square 12, which "the cat is lazy" happens to absorb.
pub fn open_with_prints() -> BrowserTab {
  tab = open_game()
  wait(5s)
  expect text_of(tab, "#prints-waiting li") == "A at line 1, square 6|L at line 1, square 12"
  tab
}

pub const first_message = "never leave the cream near the cat"

// Nothing is stamped until the test waits.
pub fn open_commission() -> BrowserTab {
  tab = open_game()
  tab.click("Commissions")
  tab.click(first_message)
  tab
}

pub const greeting = "happy birthday my dear old furry friend"

pub fn begin_own(tab: BrowserTab, text: Str = greeting) {
  tab.click("Commissions")
  tab.type("Or write your own, in seven words", text)
  tab.click("Write my message")
}

pub fn message_of(tab: BrowserTab) -> Text { tab.texts(css(".errand i")).join(" ") }
pub fn points_of(tab: BrowserTab) -> Text { text_of(tab, ".ledger div:first-child dd") }
pub fn choose(tab: BrowserTab, word: Str) { tab.click(css(".errand button i", text: word)) }

pub fn offer(tab: BrowserTab, typed: Str) {
  tab.type(css("#new-word"), typed)
  tab.click("Change the word")
}

pub fn change(tab: BrowserTab, word: Str, typed: Str) {
  choose(tab, word)
  offer(tab, typed)
}

// Reads a square from text that ends as "A at line 2, square 5" does.
fn square_in(text: Str) -> Int {
  numbers = text.replace(",", "").words().list().filter_map(word => word.to_int())
  (numbers[0] - 1) * 18 + numbers[1] - 1
}

pub fn waiting_prints(tab: BrowserTab) -> List<Print> {
  tab.texts(css("#prints-waiting li"))
    .map(text => Print { square: square_in(text), letter: text.lower_ascii()[0] })
}

// Reads the prints off the page, and gives the next word toward absorbing them and delivering any
// word that's owed. `mirror` is the player's own copy of the writing.
pub fn good_word(tab: BrowserTab, mirror: Manuscript) -> Text {
  line = line_of(mirror.quill)
  plan = planner.find_plan(mirror, line, waiting_prints(tab), delivery.owed(mirror, line))
    else panic("an unfair line")
  plan.first()?.text else "a"
}

pub fn play_good_word(tab: BrowserTab, edit mirror: Manuscript) {
  wait(4s)
  keys = "{good_word(tab, mirror)} "
  type_keys(tab, keys)
  press(edit mirror, keys)
}

// Finishes the page, which so far is as `mirror` is.
pub fn play_perfectly(tab: BrowserTab, take mirror: Manuscript = Manuscript()) {
  while not mirror.is_full() { play_good_word(tab, edit mirror) }
}
