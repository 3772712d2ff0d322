import test_tabs
import ./player { open_game, text_of, type_keys }

with test_tabs

test "reading the instructions leaves a half-typed word as it was" {
  tab = open_game()
  type_keys(tab, "cat")
  tab.click("How to play")
  expect tab.is_visible("Back to the page")
  type_keys(tab, "x<<")
  tab.press("escape")
  expect not tab.is_visible("Back to the page")
  type_keys(tab, " ")
  expect text_of(tab, "#lines li") == "cat"
}

test "the welcome goes once a word is inked" {
  tab = open_game()
  expect text_of(tab, ".welcome").starts_with("The cat has stepped in the ink.")
  type_keys(tab, "so ")
  expect text_of(tab, ".welcome") == ""
}
