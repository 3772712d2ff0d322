import test_tabs
import ./player { open_with_prints, text_of, type_keys }

with test_tabs

test "the list narrows to words that absorb the print, and a click writes one" {
  tab = open_with_prints()
  type_keys(tab, "my qu")
  expect text_of(tab, "[aria-label='4 letters'] button").lower_ascii() == "quay"
  expect text_of(tab, "[aria-label='4 letters'] b").lower_ascii() == "a"
  tab.click("quay")
  expect text_of(tab, "#prints-gilded li") == "A at line 1, square 6"

  // The keyboard carries on from there.
  type_keys(tab, "is ")
  expect text_of(tab, "#lines li") == "my quay is"
}

test "a double click writes only one word" {
  tab = open_with_prints()
  tab.double_click("a")
  expect text_of(tab, "#lines li") == "a"
}

test "an empty list says why" {
  tab = open_with_prints()
  type_keys(tab, "quil")
  expect text_of(tab, ".shelf") == ""
  expect text_of(tab, ".word-list p").starts_with("None of the listed words fits")
}
