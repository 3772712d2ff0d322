import test_tabs { BrowserTab, css, wait }
import ./player {
  change, desk_of, first_message, greeting, message_of, open_game, text_of, type_keys,
}
import ./stored { store_earlier_release_results, store_page, stored_page }

with test_tabs

test "the list has ten commissions, two for each folio, with their best stars" {
  tab = open_game()
  store_earlier_release_results(tab, `{"by_commission":{"feed":{"points":5,"stars":2}}}`)
  tab.click("Commissions")
  expect tab.texts(css(".offer i")).size == 10 and tab.texts(css(".offer i"))[0] == first_message
  expect tab.texts(css(".offer > span")) == [
    "Lauds ☆☆☆", "Lauds ☆☆☆", "Terce ★★☆", "Terce ☆☆☆", "Nones ☆☆☆", "Nones ☆☆☆", "Vespers ☆☆☆",
    "Vespers ☆☆☆", "Matins ☆☆☆", "Matins ☆☆☆",
  ]
}

test "choosing a commission starts its folio with its message, and a folio's button goes back" {
  tab = open_game()
  tab.click("Commissions")
  tab.click("who let the kitten into the ink")
  expect text_of(tab, "#remark")
    == "It is three in the morning. Gild 28 prints, and give each line its word."
  type_keys(tab, "who ")
  expect text_of(tab, ".ledger dd").starts_with("23|0 of 28|0")
  expect text_of(tab, "header [aria-current=true]") == "Commissions"
  tab.click("Matins")
  tab.click("Start afresh")
  type_keys(tab, "who ")
  expect text_of(tab, ".ledger dd") == "3|0 of 28|0"
}

test "a half-written page is only given up for a commission after a question" {
  tab = open_game()
  type_keys(tab, "the cat")
  before = desk_of(tab)
  tab.click("Commissions")
  tab.click(first_message)
  (answer, writing) = each(("Keep writing", "the cat never"), ("Start afresh", "never"))
  expect desk_of(tab) == before
  tab.click(answer)
  type_keys(tab, " never ")
  expect text_of(tab, "#lines li") == writing
}

const field = "Or write your own, in seven words"

fn offer_own(tab: BrowserTab, text: Str, folio: Str) {
  tab.type(field, text)
  tab.type("Its folio", folio)
  tab.click("Write my message")
}

test "a refused message stays to be corrected, and the game stands still meanwhile" {
  set_time_limit(120s)
  tab = open_game()
  tab.click("Terce")
  type_keys(tab, "the ca")
  before = desk_of(tab)
  tab.click("Commissions")
  for (text, refusal) in [
    ("happy birthday", "That has 2 words, and a message needs 7."),
    // A no-break space doesn't separate words.
    ("happy\u{a0}birthday my dear old furry friend", "That has 6 words, and a message needs 7."),
    ("happy birthday my zzz old qqq friend", "“zzz” is not in the word list."),
  ] {
    offer_own(tab, text, "Nones")
    expect text_of(tab, "#refusal") == refusal and tab.value(field) == text
    expect tab.is_focused(field)
  }

  type_keys(tab, "t ?</")
  wait(20s)
  expect desk_of(tab) == before
  tab.press("escape")
  type_keys(tab, "t ")
  expect text_of(tab, "#lines li") == "the cat"
}

test "a message of one's own is written at its folio, and comes back unless it's damaged" {
  set_time_limit(120s)
  tab = open_game()
  records = `{"by_folio":{"lauds":{"points":6,"stars":1}},"by_commission":{"cream":{"stars":2}}}`
  store_earlier_release_results(tab, records)
  tab.click("Terce")
  type_keys(tab, "the ")
  tab.click("Commissions")
  offer_own(tab, "  Happy birthday, my dear old FURRY friend! ", "Nones")
  tab.click("Keep writing")
  tab.click("Commissions")
  tab.press_in(field, "enter")
  tab.click("Start afresh")
  type_keys(tab, "happy ")
  tab.reload()
  expect text_of(tab, ".errand li")
    == "happy delivered|birthday owed|my owed|dear owed|old owed|furry owed|friend owed"
  expect text_of(tab, ".ledger dd").starts_with("25|0 of 16|0")

  store_page(tab, stored_page(tab).replace("furry", "zzz"))
  tab.reload()
  expect text_of(tab, "[aria-current=true]") == "Lauds ★☆☆"
  expect text_of(tab, ".errand") == "" and text_of(tab, "#lines li") == ""
  tab.click("Commissions")
  expect text_of(tab, "#about-cream") == "Lauds ★★☆"
}

test "the field keeps a message as it was typed until a reload, whatever is changed on the page" {
  set_time_limit(120s)
  tab = open_game()
  tab.click("Commissions")
  offer_own(tab, greeting, "Nones")
  change(tab, "old", "good")
  tab.click("Commissions")
  expect tab.value(field) == greeting and tab.value("Its folio") == "nones"
  tab.reload()
  expect message_of(tab) == "happy birthday my dear good furry friend"
  tab.click("Commissions")
  expect tab.value(field) == "" and tab.value("Its folio") == "lauds"
}
