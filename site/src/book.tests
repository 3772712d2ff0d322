import test_tabs { BrowserTab, becomes_true, wait }
import ./player {
  desk_of, first_message, open_commission, open_game, open_with_prints, points_of, text_of,
  type_keys,
}
import ./rules/grid { Letter, Print }
import ./rules/helpers { commission_after, plan_from, press }
import ./rules/hints { Mouse }
import ./rules/keeping
import ./stored { come_back_to, page_with, print_at, store_earlier_release_results }

with test_tabs

test "a finished page ignores more typing, and the next folio starts clean" {
  tab = open_with_prints()
  type_keys(tab, "?the cat/a/a/a/a/a/a// a ")
  expect text_of(tab, "#best") == "Your best at Lauds is 17 points."
  tab.click("On to Terce")
  expect text_of(tab, ".ledger dd") == "0|0 of 14|0" and tab.is_visible("Ask the mouse (3 left)")
  type_keys(tab, "so ")
  expect text_of(tab, "#lines li") == "so"
}

test "going on from a commission opens the next plain folio" {
  tab = open_commission()
  type_keys(tab, "a/a/a/a/a/a/a/")
  tab.click("On to Terce")
  expect text_of(tab, "[aria-current=true]") == "Terce ☆☆☆" and text_of(tab, ".errand") == ""
  expect text_of(tab, "#remark")
    == "The cat takes an interest. Gild 14 prints to fill the margins with flowers."
}

test "a half-written page is only given up after a question" {
  tab = open_game()
  type_keys(tab, "the cat")
  tab.click("Matins")
  tab.click("Keep writing")
  type_keys(tab, " ")
  expect text_of(tab, "#lines li") == "the cat"
  tab.click("Matins")
  tab.click("Start afresh")
  expect text_of(tab, "#lines li") == "" and text_of(tab, ".ledger dd") == "0|0 of 28|0"
}

test "a folio's button asks first exactly when the page is half written, and the browser never does" {
  set_time_limit(180s)
  (keys, should_ask) = each(("the", false), ("the ", true), ("a/a/a/a/a/a/a/", false))
  tab = open_game()
  type_keys(tab, keys)
  before = desk_of(tab)
  way = each("folio", "reload", "address")
  match way {
    "folio" => tab.click("Terce")
    "reload" => tab.reload()
    else => tab.visit("/index.html")
  }

  expect tab.browser_messages() == []
  if way == "folio" {
    expect tab.is_visible("Keep writing") == should_ask
  } else {
    expect desk_of(tab) == before
  }
}

test "the last folio leads nowhere, and can be saved as a picture" {
  tab = open_game()
  tab.click("Matins")
  type_keys(tab, "a/a/a/a/a/a/a/")
  wait(1s)
  expect text_of(tab, ".colophon button") == "Write it again|Save a picture"
  tab.click("Save a picture")
  expect becomes_true(5s, () => tab.downloads().size == 1)
  picture = tab.downloads()[0]
  expect picture.name == "the-hour-of-matins.png" and picture.body[1..].starts_with("PNG")
}

// Opens the first commission with one line left to write, and ten capitals once that's done.
fn open_nearly_finished() -> BrowserTab {
  var page = commission_after("")
  for line, word in first_message.words().list()[..5] {
    plan = plan_from(18 * line, "{word} it has")
    for gilded in plan[1..] {
      letter: Letter = gilded.text[1]
      expect page.stamp(Print { square: gilded.start + 1, letter }, plan)
    }
  }

  press(edit page, "never it has/leave it has/the it has/cream it has/near it has/the/")
  tab = open_game()
  store_earlier_release_results(tab, `{"by_folio":{"lauds":{"points":5,"stars":1}}}`)
  come_back_to(tab, keeping.keep(Desk { job: :offered(:cream), page, mouse: Mouse() }))
  tab
}

test "a clean commission needs all seven words for its third star, and the abbot knows why" {
  set_time_limit(120s)
  (keys, stars, verdict) = each(
    ("cats/", "★★☆", "“A spotless page. If only it said all that was asked.”"),
    ("cat/", "★★★", "“Flawless. And to think they told me you kept a cat.”"),
  )
  tab = open_nearly_finished()
  type_keys(tab, keys)
  expect text_of(tab, ".ledger dd").ends_with("|10 of 10|0")
  expect text_of(tab, ".colophon .rating") == stars and text_of(tab, ".verdict") == verdict
  expect tab.is_visible(
    "Gild 5 for one star, 10 for two, and deliver all seven words with no blots for three."
  )
  tab.reload()
  tab.click("Commissions")
  expect text_of(tab, "#about-cream") == "Lauds {stars}" and text_of(tab, "#stars-lauds") == "★☆☆"
  expect text_of(tab, "#about-robe") == "Lauds ☆☆☆"
}

test "the abbot still speaks of the blots on a page that has them" {
  set_time_limit(120s)
  tab = open_nearly_finished()
  expect becomes_true(10s, () => text_of(tab, "#prints-waiting li") != "")
  type_keys(tab, "cat/")
  expect text_of(tab, ".verdict") == "“A handsome page. I shall hold my thumb over the blots.”"
}

test "half of the goal earns the first star, and the abbot's verdict follows" {
  set_time_limit(120s)
  (printed_lines, points, stars, verdict) = each(
    (4, "46", "☆☆☆", "“Which of you was holding the quill?”"),
    (5, "56", "★☆☆", "“There is promise here. There is also fur.”"),
  )
  tab = open_game()
  come_back_to(tab, page_with(List.filled_by(printed_lines, i => print_at('a', i + 1, 6))))
  type_keys(tab, "the cat/".repeat(7))
  expect points_of(tab) == points and text_of(tab, ".colophon .rating") == stars
  expect text_of(tab, ".verdict") == verdict
}
