import test_tabs { BrowserTab, TabStorageArea, css }
import ./player {
  begin_own, first_message, open_commission, open_game, play_perfectly, points_of, text_of,
  type_keys,
}
import ./rules/commissions { Commission }
import ./rules/folios { Folio }
import ./stored { has_stored_results, store_earlier_release_results, store_page, store_results }

with test_tabs

test "a perfect page earns three stars, which a worse one doesn't take away" {
  set_time_limit(180s)
  tab = open_game()
  play_perfectly(tab)
  expect text_of(tab, ".colophon .rating") == "★★★"
  best = "Your best at Lauds is {points_of(tab)} points."
  expect text_of(tab, "#best") == best
  tab.click("Write it again")
  type_keys(tab, "a/a/a/a/a/a/a/")
  expect text_of(tab, ".colophon .rating") == "☆☆☆" and text_of(tab, "#best") == best
  tab.reload()
  expect text_of(tab, "nav .rating") == "★★★|☆☆☆|☆☆☆|☆☆☆|☆☆☆"
}

test "each folio keeps its own best points and its own best stars, starting from an earlier release's" {
  tab = open_game()
  store_earlier_release_results(tab, `{"by_folio":{"terce":{"points":2,"stars":2}}}`)
  tab.reload()
  tab.click("Terce")
  type_keys(tab, "the/a/a/a/a/a/a/")
  expect text_of(tab, "#best") == "Your best at Terce is 4 points."
  expect tab.is_visible("Gild 7 for one star, 14 for two, and leave no blots for three.")
  tab.click("Lauds")
  type_keys(tab, "a/a/a/a/a/a/a/")
  expect text_of(tab, "#best") == "Your best at Lauds is 1 point."
  expect text_of(tab, "nav .rating") == "☆☆☆|★★☆|☆☆☆|☆☆☆|☆☆☆"
}

test "a commission keeps its own best result, and its message when it's written again" {
  set_time_limit(120s)
  tab = open_commission()
  type_keys(tab, "never/leave/a/a/a/a/a/")
  expect text_of(tab, "#best") == "Your best on this commission is 51 points."
  tab.click("Write it again")
  type_keys(tab, "never/a/a/a/a/a/a/")
  tab.reload()
  expect text_of(tab, ".ledger dd").starts_with("26|")
  expect text_of(tab, "#best") == "Your best on this commission is 51 points."
  tab.click("Commissions")
  tab.click("the abbot has fur on his robe")
  type_keys(tab, "a/a/a/a/a/a/a/")
  expect text_of(tab, "#best") == "Your best on this commission is 1 point."
  tab.click("Lauds")
  type_keys(tab, "a/a/a/a/a/a/a/")
  expect text_of(tab, "#best") == "Your best at Lauds is 1 point."
}

test "one's own message sets no record, even if it's the same as one of the ten" {
  set_time_limit(120s)
  tab = open_game()
  begin_own(tab, first_message)
  for _ in ["at first", "again"] {
    type_keys(tab, "never/a/a/")
    tab.reload()
    type_keys(tab, "a/a/a/a/")
    expect text_of(tab, ".ledger dd").starts_with("26|")
    expect text_of(tab, "#best") == "No best result is kept for a message of your own."
    tab.click("Write it again")
  }

  expect not has_stored_results(tab)
}

test "a page that's given up sets no record" {
  tab = open_game()
  type_keys(tab, "question ")
  tab.click("Lauds")
  tab.click("Start afresh")
  type_keys(tab, "a/a/a/a/a/a/a/")
  expect text_of(tab, "#best") == "Your best at Lauds is 1 point."
}

test "two tabs that are open at once keep each other's records" {
  set_time_limit(120s)
  (first, second) = (open_game(), open_game())
  second.click("Terce")
  type_keys(first, "the/a/a/a/a/a/a")
  type_keys(second, "quill/a/a/a/a/a/a")
  type_keys(first, "/")
  type_keys(second, "/")
  first.reload()
  for (title, points) in [("Lauds", 4), ("Terce", 6)] {
    first.click(title)
    type_keys(first, "a/a/a/a/a/a/a/")
    expect text_of(first, "#best") == "Your best at {title} is {points} points."
  }
}

// A browser that's killed can forget all that it stored lately, except in the :unsent area.
fn crash(tab: BrowserTab) {
  for area in TabStorageArea.all.filter(area => area != :unsent) {
    for key in tab.stored_keys(area) { tab.store(area, key, none, is_heard: false) }
  }

  tab.reload()
}

fn begin(tab: BrowserTab, job: Job) {
  if job is :offered(offer) {
    tab.click("Commissions")
    tab.click(offer.text)
  } else {
    tab.click(job.folio().title)
  }
}

test "each folio's and each commission's best result outlasts a crash, once its page is gone" {
  set_time_limit(300s)
  jobs = Folio.all.map(folio => Job.plain(folio)) + Commission.all.map(offer => Job.offered(offer))
  tab = open_game()
  var bests = List<Text>()
  for job in jobs {
    begin(tab, job)
    type_keys(tab, "so/i/i/i/i/i/i/")
    bests.push(text_of(tab, "#best"))
  }

  tab.click("Write it again")
  crash(tab)
  for i, job in jobs {
    begin(tab, job)
    type_keys(tab, "i/i/i/i/i/i/i/")
    expect text_of(tab, "#best") == bests[i] and bests[i].ends_with(" is 3 points.")
  }
}

test "an earlier release's results that can't be read count as none" {
  tab = open_game()
  store_earlier_release_results(tab, `{"by_folio":{"lauds":{"points":5,"stars":2}}}`)
  tab.reload()
  expect text_of(tab, "#stars-lauds") == "★★☆"
  store_earlier_release_results(tab, `{"by_folio":{"lauds":{"points":5,"stars":9}}}`)
  tab.reload()
  expect text_of(tab, "#stars-lauds") == "☆☆☆"
}

test "an earlier release's results count along with later ones, even if some can't be read" {
  set_time_limit(120s)
  tab = open_game()
  older = `{"by_folio":{"lauds":{"points":2,"stars":2},"terce":{"points":9,"stars":1}}}`
  store_earlier_release_results(tab, older)
  (later, terce) = each((`{"by_folio":{"terce":{"stars":3}}}`, "★★★"), (`{"by_f`, "★☆☆"))
  store_results(tab, later)
  tab.reload()
  for (title, points) in [("Lauds", 3), ("Terce", 9)] {
    tab.click(title)
    type_keys(tab, "so/a/a/a/a/a/a/")
    tab.reload()
    expect text_of(tab, "#best") == "Your best at {title} is {points} points."
  }

  expect text_of(tab, "nav .rating") == "★★☆|{terce}|☆☆☆|☆☆☆|☆☆☆"
}

test "an unmarked message only counts as one of the ten at that commission's own folio" {
  set_time_limit(120s)
  (folio, changeable, best) = each(
    ("lauds", 0, "Your best on this commission is 26 points."),
    ("terce", 7, "No best result is kept for a message of your own."),
  )
  tab = open_game()
  kept = """
    \{"changed_at": "2020-01-01T00:00:00Z", "page": \{"folio": "{folio}", "quill": 0, "typed": "",
    "written": [], "prints": [], "cheeses": 3,
    "message": ["never", "leave", "the", "cream", "near", "the", "cat"]}}
    """
  store_page(tab, kept)
  tab.reload()
  expect tab.count(css(".errand button")) == changeable
  type_keys(tab, "never/a/a/a/a/a/a/")
  expect text_of(tab, "#best") == best
}
