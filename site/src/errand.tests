import test_tabs { BrowserTab, css, wait }
import ./player {
  begin_own, change, choose, desk_of, first_message, greeting, message_of, offer, open_commission,
  open_game, play_perfectly, points_of, text_of, type_keys, waiting_prints,
}
import ./reader { Reader }
import ./rules/grid { Print }
import ./rules/helpers { commission_after }
import ./stored { come_back_to, has_stored_results, page_with, print_at }

with test_tabs

test "the message marks each word as owed, delivered or missed, and the points follow" {
  set_time_limit(120s)
  tab = open_commission()
  expect text_of(tab, ".errand li")
    == "never owed|leave owed|the owed|cream owed|near owed|the owed|cat owed"
  for (keys, points, current) in [
    ("cats never never ", 29, "never delivered"),
    ("leave ", 54, "leave delivered"),
    ("/cat/", 57, "cream owed"),
    ("a/a/a/cats ", 58, "cat owed"),
  ] {
    type_keys(tab, keys)
    expect points_of(tab) == "{points}"
    expect text_of(tab, ".errand .is-current") == current
  }

  expect text_of(tab, ".errand li")
    == "never delivered|leave delivered|the missed|cream missed|near missed|the missed|cat owed"
}

test "a plain folio has no message" { expect text_of(open_game(), ".errand") == "" }

test "a word that would crowd out the owed one is warned of, and the cat then leaves that line" {
  set_time_limit(120s)
  tab = open_commission()
  type_keys(tab, "the cat naps")
  expect text_of(tab, "#remark") == "Press Space to ink “naps”."
  type_keys(tab, "<<<<sleep")
  expect text_of(tab, "#remark") == "Careful: “sleep” would leave no room for “never” on line 1."
  type_keys(tab, " ")
  wait(40s)
  prints = text_of(tab, "#prints-waiting li")
  expect prints != "" and not prints.contains("line 1,")
}

test "the mouse says that its hint has lost the word, whether or not it's asked again" {
  set_time_limit(120s)
  tab = open_game()
  come_back_to(tab, page_with([print_at('n', 1, 13)], first_message))
  type_keys(tab, "the cat ?")
  expect text_of(tab, "#whisper").ends_with(" never")
  expect text_of(tab, "#remark") == "The mouse pencils in a way through. Type over it."
  for keys in ["in ", "?"] {
    type_keys(tab, keys)
    expect text_of(tab, "#remark")
      == "The mouse saves the prints, but has left out this line’s word."
    expect text_of(tab, "#whisper") != "" and not text_of(tab, "#whisper").contains("never")
    expect tab.is_visible("Ask the mouse (2 left)")
  }

  type_keys(tab, "never ")
  expect text_of(tab, ".ledger dd").starts_with("33|0 of 10|1")
  expect text_of(tab, "#prints-blotted li") == "N at line 1, square 13"
}

// Nothing is stamped until the test waits.
fn open_greeting() -> BrowserTab {
  tab = open_game()
  begin_own(tab)
  tab
}

test "a later line's word is changed for nothing, and only the new one is delivered" {
  set_time_limit(120s)
  tab = open_greeting()
  type_keys(tab, "happy ")
  change(tab, "old", " GOOD! ")
  expect message_of(tab) == "happy birthday my dear good furry friend"
  expect text_of(tab, "#remark") == "Line 5 now owes “good”."
  expect points_of(tab) == "25" and tab.is_visible("Ask the mouse (3 left)")
  type_keys(tab, "/happy/happy/happy/old ")
  expect points_of(tab) == "28"
  type_keys(tab, "good ")
  expect points_of(tab) == "52" and text_of(tab, ".errand .is-current") == "good delivered"
}

test "the quill's own word is changed by click or by keys, and the typing carries on" {
  set_time_limit(120s)
  tab = open_greeting()
  type_keys(tab, "the ca")
  if each("click", "keys") == "click" {
    change(tab, "happy", "merry")
  } else {
    for _ in 0..20 {
      if not tab.is_focused("Change “happy”, owed on line 1") { tab.press("tab") }
    }

    type_keys(tab, "/merry/")
  }

  expect text_of(tab, "#draft") == "Typing “ca” at line 1, square 5"
  type_keys(tab, "t merry ")
  expect text_of(tab, "#lines li") == "the cat merry" and points_of(tab) == "31"
  wait(500ms)
  expect Reader(tab).text(:delivered, 1, 9, 13) == "merry"
  expect Reader(tab).underlines(1) == "        _____     "
}

test "a word that's delivered or missed can't be changed, and each of the others can" {
  set_time_limit(120s)
  tab = open_greeting()
  type_keys(tab, "happy /cat/")
  expect text_of(tab, ".errand li").starts_with("happy delivered|birthday missed|my owed")
  expect text_of(tab, ".errand button i") == "my|dear|old|furry|friend"
  for word in ["my", "dear", "old", "furry", "friend"] { change(tab, word, "cat") }
  expect message_of(tab) == "happy birthday cat cat cat cat cat"
}

test "a refused word stays to be corrected, and the game stands still until it's left" {
  set_time_limit(120s)
  tab = open_greeting()
  type_keys(tab, "ca")
  before = desk_of(tab)
  choose(tab, "old")
  for (typed, refusal) in [
    ("zzz", "“zzz” is not in the word list."),
    ("very old", "That has 2 words, and a line owes just one."),
    ("", "That has 0 words, and a line owes just one."),
  ] {
    offer(tab, typed)
    expect text_of(tab, "#objection") == refusal and tab.value(css("#new-word")) == typed
    expect tab.is_focused(css("#new-word"))
  }

  type_keys(tab, "good ?<")
  wait(40s)
  if each("escape", "button") == "escape" { tab.press("escape") } else { tab.click("Leave it") }
  expect desk_of(tab) == before and message_of(tab) == greeting
  type_keys(tab, "t ")
  expect text_of(tab, "#lines li") == "cat"

  // The next change starts with a clean slate.
  choose(tab, "my")
  expect tab.value(css("#new-word")) == "" and text_of(tab, "#objection") == ""
}

test "a changed message comes back, earns three stars, and is the one that's written again" {
  set_time_limit(180s)
  changed = "happy birthday my dear old furry cat"
  tab = open_greeting()
  type_keys(tab, "happy ")
  change(tab, "friend", "pal")
  change(tab, "pal", "cat")
  before = desk_of(tab)
  tab.reload()
  expect desk_of(tab) == before and message_of(tab) == changed

  play_perfectly(tab, commission_after("happy ", changed))
  expect text_of(tab, ".colophon .rating") == "★★★"
  expect not has_stored_results(tab)
  tab.click("Write it again")
  expect tab.texts(css(".errand button i")).join(" ") == changed
}

test "the first commission keeps its message, even after a copy of it has been changed" {
  set_time_limit(120s)
  tab = open_commission()
  expect tab.count(css(".errand button")) == 0
  begin_own(tab, first_message)
  change(tab, "cream", "fish")
  expect message_of(tab) == "never leave the fish near the cat"
  tab.click("Commissions")
  tab.click(first_message)
  tab.reload()
  expect message_of(tab) == first_message and tab.count(css(".errand button")) == 0
}

test "the warnings and the list follow the new word at once" {
  set_time_limit(120s)
  tab = open_greeting()
  type_keys(tab, "the cat naps")
  change(tab, "happy", "kitten")
  expect text_of(tab, "#remark") == "Careful: “naps” would leave no room for “kitten” on line 1."
  expect text_of(tab, ".word-list p").starts_with("No word is offered, since “kitten” needs")
}

fn open_greeting_among(prints: [Print]) -> BrowserTab {
  tab = open_game()
  come_back_to(tab, page_with(prints, greeting, is_own: true))
  tab
}

const h_and_a: List<Print> = [print_at('h', 1, 9), print_at('a', 1, 10)]

test "among prints, a word that would spoil the line is refused, and the hint follows another" {
  set_time_limit(120s)
  tab = open_greeting_among(h_and_a)
  type_keys(tab, "the ?")
  before = desk_of(tab)
  choose(tab, "happy")
  for (typed, objection) in [("the", Objection.already_inked), ("birthday", Objection.barred)] {
    offer(tab, typed)
    expect text_of(tab, "#objection") == objection.remark and desk_of(tab) == before
  }

  offer(tab, "merry")
  expect text_of(tab, "#whisper").contains(" merry") and tab.is_visible("Ask the mouse (2 left)")
  expect text_of(tab, "#prints-waiting li") == "H at line 1, square 9|A at line 1, square 10"
  after = desk_of(tab)
  tab.reload()
  expect desk_of(tab) == after
}

test "blots don't bar a change of word, and the page comes back before and after it's delivered" {
  set_time_limit(120s)
  tab = open_greeting_among(h_and_a)
  type_keys(tab, "the cat a ")
  change(tab, "happy", "birthday")
  expect text_of(tab, "#objection") == ""
  for (keys, score, first) in [
    ("", "7|0 of 10|2", "owed"),
    ("birthday ", "35|0 of 10|2", "delivered"),
  ] {
    type_keys(tab, keys)
    before = desk_of(tab)
    tab.reload()
    expect desk_of(tab) == before and text_of(tab, ".ledger dd").starts_with(score)
    expect text_of(tab, ".errand li").starts_with("birthday {first}|birthday owed|my owed")
  }
}

test "a waiting print bars a word that it can't be saved with, and not another" {
  set_time_limit(120s)
  tab = open_greeting_among([print_at('n', 1, 13)])
  type_keys(tab, "the cat ")
  change(tab, "happy", "birthday")
  expect text_of(tab, "#objection") == Objection.barred.remark
  offer(tab, "never")
  expect message_of(tab) == "never birthday my dear old furry friend"
}

test "a word that has no room is changed to, and the remark says so" {
  set_time_limit(120s)
  tab = open_game()
  begin_own(tab, "my birthday my dear old furry friend")
  type_keys(tab, "wonder kitten ")
  for (was, word, remark) in [
    ("my", "birthday", "There is no room for “birthday” on line 1, which now owes it."),
    ("birthday", "cat", "Line 1 now owes “cat”."),
  ] {
    tab.click("Change “{was}”, owed on line 1")
    offer(tab, word)
    expect message_of(tab) == "{word} birthday my dear old furry friend"
    expect text_of(tab, "#remark") == remark
  }
}

// It takes off after a second, and a leap takes just over half of one.
test "a cat that's in the air keeps its course if its print suits the new word" {
  set_time_limit(120s)
  tab = open_greeting()
  tab.set_frame_rate(20)
  wait(1100ms)
  expect waiting_prints(tab).is_empty()
  change(tab, "happy", "so")
  wait(500ms)

  // If it weren't told, its plan would lack the new word, and it would have to leap again.
  expect waiting_prints(tab).map(print => line_of(print.square)) == [0]
}
