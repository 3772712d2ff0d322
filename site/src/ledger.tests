import test_tabs
import ./player { open_game, open_with_prints, text_of, type_keys }
import ./rules/keeping { Kept }
import ./stored { come_back_to, page_with, print_at }

with test_tabs

test "the ledger adds up letters, capitals and blots" {
  tab = open_with_prints()
  expect text_of(tab, ".ledger dd") == "0|0 of 10|0"
  type_keys(tab, "the cat ")
  expect text_of(tab, ".ledger dd") == "16|1 of 10|0"
  type_keys(tab, "the ")
  expect text_of(tab, ".ledger dd") == "16|1 of 10|1"
}

test "two prints in one word are worth double" {
  tab = open_with_prints()
  type_keys(tab, "the faithful")
  expect text_of(tab, "#remark") == "Press Space to ink “faithful” and gild the A and the L."
  type_keys(tab, " ")
  expect text_of(tab, "#remark") == "Gilded the A and the L in one word, for 2 times their worth!"
  expect text_of(tab, ".ledger dd") == "51|2 of 10|0"
}

test "three are worth triple" {
  tab = open_game()
  prints = [print_at('n', 1, 5), print_at('i', 1, 6), print_at('c', 1, 7)]
  come_back_to(tab, Kept { ..page_with(prints), folio: :terce })
  type_keys(tab, "the nice ")
  expect text_of(tab, ".ledger dd") == "97|3 of 14|0"
  expect text_of(tab, "#remark")
    == "Gilded the N and the I and the C in one word, for 3 times their worth!"
}

test "the player is warned before a blot, and told of it afterward" {
  tab = open_with_prints()
  type_keys(tab, "quillz")
  expect text_of(tab, "#remark") == "No listed word starts with “quillz”."
  type_keys(tab, "<")
  expect text_of(tab, "#remark") == "Careful: “quill” would blot the A."
  type_keys(tab, " ")
  expect text_of(tab, "#remark") == "Blotted the A. The cat regrets nothing."
}
