import test_tabs
import ./player { first_message, open_commission, open_game, open_with_prints, text_of, type_keys }
import ./stored { come_back_to, page_with, print_at }

with test_tabs

test "the list narrows to words that absorb the print, and a click writes one" {
  tab = open_with_prints()
  type_keys(tab, "my qu")
  expect text_of(tab, "[aria-label='4 letters'] button").lower_ascii() == "quay"
  expect text_of(tab, "[aria-label='4 letters'] b").lower_ascii() == "a"
  tab.click("quay")
  expect text_of(tab, "#prints-gilded li") == "A at line 1, square 6"

  // The keyboard carries on from there.
  type_keys(tab, "is ")
  expect text_of(tab, "#lines li") == "my quay is"
}

test "a double click writes only one word" {
  tab = open_with_prints()
  tab.double_click("a")
  expect text_of(tab, "#lines li") == "a"
}

test "an empty list says why" {
  tab = open_with_prints()
  type_keys(tab, "quil")
  expect text_of(tab, ".shelf") == ""
  expect text_of(tab, ".word-list p").starts_with("None of the listed words fits")
}

test "the list leaves the owed word its room, and says so if that empties it" {
  set_time_limit(120s)
  tab = open_commission()
  type_keys(tab, "the cat ")
  expect text_of(tab, ".shelf > span") == "1|2|3|4|5"
  expect text_of(tab, "[aria-label='5 letters'] button") == "never"
  type_keys(tab, "nev")
  expect text_of(tab, ".shelf button") == "never" and text_of(tab, ".word-list p") == ""
  type_keys(tab, "<<<birth")
  expect text_of(tab, ".shelf") == ""
  expect text_of(tab, ".word-list p")
    == "No word is offered, since “never” needs the room on this line."
  type_keys(tab, "<<<<<sleep ")
  expect text_of(tab, ".shelf > span") == "1|2|3|4"
}

test "it says so before a letter is typed too, when the owed word runs through a print" {
  set_time_limit(120s)
  tab = open_game()
  come_back_to(tab, page_with([print_at('r', 1, 18)], first_message))
  type_keys(tab, "the cat naps ")
  expect text_of(tab, ".word-list p").starts_with("No word is offered, since “never” needs")
  type_keys(tab, "n")
  expect text_of(tab, ".shelf button").lower_ascii() == "never"
}
