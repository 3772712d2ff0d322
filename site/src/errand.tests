import test_tabs { wait }
import ./player { open_commission, open_game, text_of, type_keys }

with test_tabs

test "the message marks each word as owed, delivered or missed, and the points follow" {
  set_time_limit(120s)
  tab = open_commission()
  expect text_of(tab, ".errand li")
    == "never owed|leave owed|the owed|cream owed|near owed|the owed|cat owed"
  for (keys, points, current) in [
    ("cats never never ", 29, "never delivered"),
    ("leave ", 54, "leave delivered"),
    ("/cat/", 57, "cream owed"),
    ("a/a/a/cats ", 58, "cat owed"),
  ] {
    type_keys(tab, keys)
    expect text_of(tab, ".ledger div:first-child dd") == "{points}"
    expect text_of(tab, ".errand .is-current") == current
  }

  expect text_of(tab, ".errand li")
    == "never delivered|leave delivered|the missed|cream missed|near missed|the missed|cat owed"
}

test "a plain folio has no message" { expect text_of(open_game(), ".errand") == "" }

test "a word that would crowd out the owed one is warned of, and the cat then leaves that line" {
  set_time_limit(120s)
  tab = open_commission()
  type_keys(tab, "the cat naps")
  expect text_of(tab, "#remark") == "Press Space to ink “naps”."
  type_keys(tab, "<<<<sleep")
  expect text_of(tab, "#remark") == "Careful: “sleep” would leave no room for “never” on line 1."
  type_keys(tab, " ")
  wait(40s)
  prints = text_of(tab, "#prints-waiting li")
  expect prints != "" and not prints.contains("line 1,")
}

test "the mouse says that its hint has lost the word, whether or not it's asked again" {
  set_time_limit(120s)
  tab = open_game()
  kept = """
    \{"changed_at": "2020-01-01T00:00:00Z", "page": \{"folio": "lauds", "quill": 0, "typed": "",
    "written": [], "prints": [\{"square": 12, "letter": 110}], "cheeses": 3,
    "message": ["never", "leave", "the", "cream", "near", "the", "cat"]}}
    """
  tab.store(:unsent, "cat-helps-write.page", kept)
  tab.reload()
  type_keys(tab, "the cat ?")
  expect text_of(tab, "#whisper").ends_with(" never")
  expect text_of(tab, "#remark") == "The mouse pencils in a way through. Type over it."
  for keys in ["in ", "?"] {
    type_keys(tab, keys)
    expect text_of(tab, "#remark")
      == "The mouse saves the prints, but has left out this line’s word."
    expect text_of(tab, "#whisper") != "" and not text_of(tab, "#whisper").contains("never")
    expect tab.is_visible("Ask the mouse (2 left)")
  }

  type_keys(tab, "never ")
  expect text_of(tab, ".ledger dd").starts_with("33|0 of 10|1")
  expect text_of(tab, "#prints-blotted li") == "N at line 1, square 13"
}
