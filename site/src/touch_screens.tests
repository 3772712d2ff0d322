// What's in view on phones and tablets.
import test_tabs { BoundingBox, BrowserTab, css, wait }
import ./player { begin_own, first_message, open_touch_screen, screens, text_of, type_keys }
import ./stored { store_page }

with test_tabs

fn is_in_view(box: BoundingBox, width: Int, height: Int) -> Bool {
  box.x >= 0.0
    and box.x + box.width <= F64(width)
    and box.y >= 0.0
    and box.y + box.height <= F64(height)
}

test "every touch screen shows the page, each key and the mouse's button without scrolling" {
  set_time_limit(300s)
  tab = open_touch_screen()
  wait(5s)
  tab.tap("Ask the mouse (3 left)")
  ask = "Ask the mouse (2 left)"
  for (width, height) in screens {
    tab.resize(width, height)
    tab.reload()

    // All of this is checked before each tap, and so after the first two.
    for next in [ask, "Letter z", ask] {
      (page, button) = (tab.bounding_box(css("canvas")), tab.bounding_box(ask))
      keys = tab.bounding_boxes(css(".keyboard button"))
      expect keys.size >= 29 and button.width >= 44.0 and button.height >= 36.0
      expect (keys + [page, button]).all(box => is_in_view(box, width, height))
      expect not button.overlaps(page) and not tab.overflows_horizontally(css(".keyboard button"))
      tab.tap(next)
    }

    expect text_of(tab, "#whisper") != ""
  }
}

test "on every touch screen, the header's buttons are in view and clear of each other" {
  set_time_limit(120s)
  tab = open_touch_screen()
  for (width, height) in screens {
    tab.resize(width, height)
    boxes = tab.bounding_boxes(css("header h1, header button"))
    expect boxes.size == 9 and boxes.all(box => is_in_view(box, width, height))
    for i, box in boxes { expect not boxes[..i].any(other => other.overlaps(box)) }
    expect not tab.overflows_horizontally(css("header h1, header button"))
  }
}

test "every touch screen shows the score and the owed word along with the page and its keys" {
  set_time_limit(300s)
  tab = open_touch_screen()
  (start, shown) =
    each(("Lauds", "0|0 of 10|0"), ("Matins", "0|0 of 28|0"), (first_message, "0|0 of 10|0|never"))
  for (width, height) in screens + [(360, 700)] {
    tab.resize(width, height)
    if start == first_message { tab.tap("Commissions") }
    tab.tap(start)
    expect text_of(tab, ".ledger dd") == shown
    (page, keys) = (tab.bounding_box(css("canvas")), tab.bounding_boxes(css(".keyboard button")))
    (score, remark) =
      (tab.bounding_boxes(css(".ledger dt, .ledger dd")), tab.bounding_box(css("#remark")))
    board = tab.bounding_box(css(".keyboard"))
    expect keys.size >= 29 and score.size >= 6 and not page.overlaps(board)
    hidden = (keys + score + [page, board, remark]).count(box => not is_in_view(box, width, height))
    expect (width, height, hidden) == (width, height, 0)
    expect score.all(box => not (keys + [page, remark]).any(other => other.overlaps(box)))
    expect not tab.overflows_horizontally(css("html, .ledger, .ledger dd"))

    // Shrinking them out of use doesn't count.
    expect page.width >= 280.0 and tab.bounding_box("Letter q").width >= 24.0
  }
}

test "on a phone, the word that's shown follows the quill" {
  tab = open_touch_screen()
  tab.resize(320, 568)
  tab.tap("Commissions")
  tab.tap(first_message)
  for (keys, shown) in [("never ", "Delivered|never"), ("/", "Owed|leave"), ("a/a/a/a/a/a/", "")] {
    type_keys(tab, keys)
    expect tab.texts(css(".due > *")).join("|").lower_ascii() == shown.lower_ascii()
  }
}

fn tap_letters(tab: BrowserTab, letters: Str) {
  for letter in letters.chars {
    tab.tap(if letter == ' ' { "Ink the word" } else { "Letter {letter}" })
  }
}

test "a word is changed by touch, and then the page, its keys and the new word are in view" {
  set_time_limit(180s)
  (width, height) = each((320, 568), (800, 360))
  tab = open_touch_screen()
  tab.resize(width, height)
  begin_own(tab)
  tap_letters(tab, "the ca")
  for (button, owed) in [("Leave it", "happy"), ("Change the word", "merry")] {
    tab.scroll_by(css("html"), 0.0, 300.0)
    expect not is_in_view(tab.bounding_box(css("canvas")), width, height)
    tab.tap("Change “happy”, owed on line 1")
    expect is_in_view(tab.bounding_box(css("dialog")), width, height)
    tab.type(css("#new-word"), "merry")
    tab.tap(button)
    expect text_of(tab, ".due dd") == owed
    boxes = tab.bounding_boxes(css("canvas, .due dt, .due dd, .keyboard button"))
    expect boxes.size == 33 and boxes.all(box => is_in_view(box, width, height))
  }

  tap_letters(tab, "t merry ")
  expect text_of(tab, "#lines li") == "the cat merry"
  expect text_of(tab, ".ledger dd") == "31|0 of 10|0|merry"
}

// Scrolls to the foot of the screen, and taps a button there.
fn tap_below(tab: BrowserTab, button: Str) {
  tab.scroll_by(css("html"), 0.0, 2000.0)
  tab.tap(button)
}

// How many are out of view, of the page, its keys, the mouse's button, the score and any owed word.
fn count_hidden(tab: BrowserTab, width: Int, height: Int) -> Int {
  boxes = tab.bounding_boxes(css("canvas, .keyboard button, .ledger dt, .ledger dd"))
  expect boxes.size >= 37 and text_of(tab, "#lines li") == ""
  boxes.count(box => not is_in_view(box, width, height))
}

type Way = going_on | again | commission_again | folio | commission | own_message | refused_page

// Opens a fresh page, with the screen scrolled as far down as that way allows.
fn open_fresh_page(tab: BrowserTab, way: Way) {
  match way {
    :going_on | :again | :commission_again => {
      if way == :commission_again { begin_own(tab) } else { tab.click("Lauds") }
      type_keys(tab, "a/a/a/a/a/a/a/")
      tap_below(tab, if way == :going_on { "On to Terce" } else { "Write it again" })
    }
    :folio | :commission | :own_message => {
      type_keys(tab, "a ")
      if way == :own_message {
        begin_own(tab)
      } else {
        if way == :commission { tab.tap("Commissions") }
        tab.tap(if way == :commission { first_message } else { "Matins" })
      }

      // On one screen this is under the last button, where a quicker tap would be half of a double.
      wait(500ms)
      tab.tap("Start afresh")
    }
    :refused_page => {
      tab.scroll_by(css("html"), 0.0, 2000.0)
      store_page(tab, "damaged")
      tab.reload()
    }
  }
}

test "however a fresh page is opened, on any touch screen, all that's needed is in view" {
  set_time_limit(400s)
  way = each(Way.all)
  tab = open_touch_screen()
  for (width, height) in screens {
    tab.resize(width, height)
    open_fresh_page(tab, way)
    expect (width, height, count_hidden(tab, width, height)) == (width, height, 0)
    expect tab.is_visible("Owed") == (way is :commission_again | :commission | :own_message)
  }
}
