import test_tabs { BrowserTab, TabStorageArea, css }
import ./player { open_game, text_of, type_keys }
import ./rules/commissions { Commission }
import ./rules/folios { Folio }
import ./stored { store_page, store_earlier_release_results, store_results }

with test_tabs

// A browser that's killed can forget all that it stored lately, except in the :unsent area.
fn crash(tab: BrowserTab) {
  for area in TabStorageArea.all.filter(area => area != :unsent) {
    for key in tab.stored_keys(area) { tab.store(area, key, none, is_heard: false) }
  }

  tab.reload()
}

fn begin(tab: BrowserTab, job: Job) {
  if job is :offered(offer) {
    tab.click("Commissions")
    tab.click(offer.text)
  } else {
    tab.click(job.folio().title)
  }
}

test "each folio's and each commission's best result outlasts a crash, once its page is gone" {
  set_time_limit(300s)
  jobs = Folio.all.map(folio => Job.plain(folio)) + Commission.all.map(offer => Job.offered(offer))
  tab = open_game()
  var bests = List<Text>()
  for job in jobs {
    begin(tab, job)
    type_keys(tab, "so/i/i/i/i/i/i/")
    bests.push(text_of(tab, "#best"))
  }

  tab.click("Write it again")
  crash(tab)
  for i, job in jobs {
    begin(tab, job)
    type_keys(tab, "i/i/i/i/i/i/i/")
    expect text_of(tab, "#best") == bests[i] and bests[i].ends_with(" is 3 points.")
  }
}

test "an earlier release's results count along with later ones, even if some can't be read" {
  set_time_limit(120s)
  tab = open_game()
  older = `{"by_folio":{"lauds":{"points":2,"stars":2},"terce":{"points":9,"stars":1}}}`
  store_earlier_release_results(tab, older)
  (later, terce) = each((`{"by_folio":{"terce":{"stars":3}}}`, "★★★"), (`{"by_f`, "★☆☆"))
  store_results(tab, later)
  tab.reload()
  for (title, points) in [("Lauds", 3), ("Terce", 9)] {
    tab.click(title)
    type_keys(tab, "so/a/a/a/a/a/a/")
    tab.reload()
    expect text_of(tab, "#best") == "Your best at {title} is {points} points."
  }

  expect text_of(tab, "nav .rating") == "★★☆|{terce}|☆☆☆|☆☆☆|☆☆☆"
}

test "an unmarked message only counts as one of the ten at that commission's own folio" {
  set_time_limit(120s)
  (folio, changeable, best) = each(
    ("lauds", 0, "Your best on this commission is 26 points."),
    ("terce", 7, "No best result is kept for a message of your own."),
  )
  tab = open_game()
  kept = """
    \{"changed_at": "2020-01-01T00:00:00Z", "page": \{"folio": "{folio}", "quill": 0, "typed": "",
    "written": [], "prints": [], "cheeses": 3,
    "message": ["never", "leave", "the", "cream", "near", "the", "cat"]}}
    """
  store_page(tab, kept)
  tab.reload()
  expect tab.count(css(".errand button")) == changeable
  type_keys(tab, "never/a/a/a/a/a/a/")
  expect text_of(tab, "#best") == best
}
