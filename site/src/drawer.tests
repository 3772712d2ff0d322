import test_tabs { becomes_true, wait }
import ./player { desk_of, open_game, text_of, type_keys }

with test_tabs

test "a reload brings back a half-written page, and then a finished one" {
  set_time_limit(120s)
  tab = open_game()
  tab.click("Terce")
  wait(5s)
  type_keys(tab, "?a sa")
  before = desk_of(tab)
  tab.reload()
  expect text_of(tab, "#lines li") == "a" and desk_of(tab) == before
  expect text_of(tab, "[aria-current=true]").starts_with("Terce")
  expect text_of(tab, "#draft") == "Typing “sa” at line 1, square 3"
  expect tab.browser_messages() == []

  // The line is still paid for.
  tab.click("Ask the mouse (2 left)")
  expect text_of(tab, "#whisper") != "" and tab.is_visible("Ask the mouse (2 left)")
  hint = text_of(tab, "#whisper").replace("The mouse suggests: ", "")
  type_keys(tab, "{hint}/a/a/a/a/a/a/")
  finished = desk_of(tab)
  tab.reload()
  expect desk_of(tab) == finished and tab.is_visible("The abbot inspects your page")
  tab.click("Save a picture")
  expect becomes_true(5s, () => tab.downloads().size == 1)
  expect tab.downloads()[0].name == "the-hour-of-terce.png"
}

test "coming back after any move or print finds the desk as it was" {
  set_time_limit(300s)
  tab = open_game()
  tab.click(each("Lauds", "Matins"))

  // These have a hint, a capital, a slip, a word that moves down and back, blots and the last line.
  for keys in [
    "", "?", "the cat ", "is zq", "<", "<umbrella", "<<<<<<", "<<a/", "?", "a/a/a/a/a/", "a/",
  ] {
    for step in ["type", "wait"] {
      if step == "type" { type_keys(tab, keys) } else { wait(3s) }
      before = desk_of(tab)
      tab.reload()
      expect desk_of(tab) == before
    }
  }

  expect tab.is_visible("The abbot inspects your page") and tab.browser_messages() == []
}
