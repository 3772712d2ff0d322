import random
import test_tabs { BrowserTab, TestColor, becomes_true, wait }
import ./player {
  begin_own, change, desk_of, message_of, open_game, open_with_prints, text_of, type_keys,
  waiting_prints,
}
import ./reader { Reader }
import ./stored {
  has_stored_page, store_earlier_release_results, store_page, store_results, stored_page,
}

with test_tabs

test "a reload brings back a half-written page, and then a finished one" {
  set_time_limit(120s)
  tab = open_game()
  tab.click("Terce")
  wait(5s)
  type_keys(tab, "?a sa")
  before = desk_of(tab)
  tab.reload()
  expect text_of(tab, "#lines li") == "a" and desk_of(tab) == before
  expect text_of(tab, "[aria-current=true]").starts_with("Terce")
  expect text_of(tab, "#draft") == "Typing “sa” at line 1, square 3"
  expect tab.browser_messages() == []

  // The line is still paid for.
  tab.click("Ask the mouse (2 left)")
  expect text_of(tab, "#whisper") != "" and tab.is_visible("Ask the mouse (2 left)")
  hint = text_of(tab, "#whisper").replace("The mouse suggests: ", "")
  type_keys(tab, "{hint}/a/a/a/a/a/a/")
  finished = desk_of(tab)
  tab.reload()
  expect desk_of(tab) == finished and tab.is_visible("The abbot inspects your page")
  tab.click("Save a picture")
  expect becomes_true(5s, () => tab.downloads().size == 1)
  expect tab.downloads()[0].name == "the-hour-of-terce.png"
}

test "coming back after any move or print finds the desk as it was" {
  set_time_limit(300s)
  tab = open_game()
  tab.click(each("Lauds", "Matins"))

  // These have a hint, a capital, a slip, a word that moves down and back, blots and the last line.
  for keys in [
    "", "?", "the cat ", "is zq", "<", "<umbrella", "<<<<<<", "<<a/", "?", "a/a/a/a/a/", "a/",
  ] {
    for step in ["type", "wait"] {
      if step == "type" { type_keys(tab, keys) } else { wait(3s) }
      before = desk_of(tab)
      tab.reload()
      expect desk_of(tab) == before
    }
  }

  expect tab.is_visible("The abbot inspects your page") and tab.browser_messages() == []
}

test "a kept page is on the canvas at once, with its capital, its blot and its cheese" {
  set_time_limit(120s)
  tab = open_with_prints()
  type_keys(tab, "?the cat the sa")
  tab.reload()
  wait(500ms)
  reader = Reader(tab)
  expect reader.text(:inked, 1, 1, 5) == "the c" and reader.text(:typed, 1, 13, 14) == "sa"
  expect reader.letter(:gilded, 1, 6) == "A"
  expect reader.color(1, 12, 0.0, 0.0) == TestColor { r: 0x4a, g: 0x36, b: 0x29, a: 255 }
  expect tab.is_visible("Ask the mouse (2 left)")
}

test "starting afresh replaces the kept page, and declining to doesn't" {
  set_time_limit(120s)
  tab = open_game()
  type_keys(tab, "the cat ")
  tab.click("Nones")
  (answer, title, writing) =
    each(("Start afresh", "Nones", ""), ("Keep writing", "Lauds", "the cat"))
  tab.click(answer)
  tab.reload()
  expect text_of(tab, "[aria-current=true]").starts_with(title)
  expect text_of(tab, "#lines li") == writing
}

test "time away isn't dawdling" {
  set_time_limit(120s)
  tab = open_with_prints()
  type_keys(tab, "a ")
  tab.hide()
  wait(1m)
  tab.show()
  wait(2s)
  expect waiting_prints(tab).size == 2
  tab.close()
  wait(1h)
  later = open_game()
  wait(14s)
  expect waiting_prints(later).size == 2
  wait(4s)
  expect waiting_prints(later).size == 3
}

test "each of two tabs has its own page, and the one that changed last is kept" {
  set_time_limit(120s)
  (first, second) = (open_game(), open_game())
  type_keys(first, "the ")
  type_keys(second, "my ")
  type_keys(first, "cat ")
  expect text_of(second, "#lines li") == "my" and text_of(open_game(), "#lines li") == "the cat"
  type_keys(second, "dog ")

  // None of these keys changes the page.
  type_keys(first, " <?")
  expect text_of(first, "#lines li") == "the cat"
  first.reload()
  expect text_of(first, "#lines li") == "my dog"
}

// Waits until the cat has made another print.
fn watch_the_cat(tab: BrowserTab) {
  before = waiting_prints(tab)
  expect becomes_true(40s, () => waiting_prints(tab) != before)
}

// Gives a tab that has "the", after another has made three lines of it and been closed.
fn open_old_tab() -> BrowserTab {
  first = open_game()
  type_keys(first, "the ")
  second = open_game()
  type_keys(second, "cat/sat on/my book/")
  second.close()
  watch_the_cat(first)
  first
}

test "the cat in an old tab leaves newer writing alone" {
  set_time_limit(120s)
  tab = open_old_tab()
  tab.reload()
  expect text_of(tab, "#lines li") == "the cat|sat on|my book"
}

test "an old tab that's written in is kept again, with all of its prints" {
  set_time_limit(120s)
  tab = open_old_tab()
  type_keys(tab, "dog ")
  watch_the_cat(tab)
  before = desk_of(tab)
  tab.reload()
  expect text_of(tab, "#lines li") == "the dog" and desk_of(tab) == before
}

test "changing a word in an old tab keeps its page again, unless the change is refused" {
  set_time_limit(120s)
  (typed, writing, owed) = each(("good", "happy", "good"), ("zzz", "happy cat", "old"))
  first = open_game()
  begin_own(first)
  type_keys(first, "happy ")
  second = open_game()
  type_keys(second, "cat ")
  second.close()
  change(first, "old", typed)
  first.reload()
  expect text_of(first, "#lines li") == writing
  expect message_of(first) == "happy birthday my dear {owed} furry friend"
}

test "with one tab, a print is kept after a page was refused, or a move couldn't be stored" {
  set_time_limit(120s)
  tab = open_game()
  type_keys(tab, "the ")
  if each("refused", "full") == "refused" {
    store_page(tab, stored_page(tab).replace(`"the"`, `"zzz"`))
    tab.reload()
  } else {
    tab.set_storage_full(true)
    type_keys(tab, "cat ")
    expect text_of(tab, "[role=alert]") != ""
    tab.set_storage_full(false)
  }

  watch_the_cat(tab)
  before = desk_of(tab)
  tab.reload()
  expect desk_of(tab) == before
}

test "a print leaves alone what an older build wrote while this tab was frozen" {
  set_time_limit(120s)
  tab = open_game()
  newer = """
    \{"changed_at": "2030-01-01T00:00:00Z", "page": \{"folio": "lauds", "quill": 4, "typed": "",
    "written": [\{"start": 0, "text": "the"}], "prints": [], "cheeses": 3}}
    """
  store_page(tab, newer, is_heard: false)
  watch_the_cat(tab)
  expect stored_page(tab) == newer
}

test "a print leaves alone what a crash gave back, even if this tab hasn't heard of it yet" {
  set_time_limit(120s)
  tab = open_game()
  type_keys(tab, "the ")
  stale = stored_page(tab)
  type_keys(tab, "cat ")
  latest = stored_page(tab)
  wait(100ms)
  store_page(tab, stale, is_heard: false)
  tab.reload()
  store_page(tab, latest, is_heard: false)
  watch_the_cat(tab)
  tab.reload()
  expect text_of(tab, "#lines li") == "the cat"
}

type Seat = left | right
type Deed = type_letter | ink_word | turn_page | watch | come_back

// Only the tab that's in front gets frames, so only its cat moves.
fn expect_last_change_is_kept(deeds: [(Seat, Deed)]) {
  tabs = [open_game(), open_game()]
  var kept = desk_of(tabs[0]), played_last: Seat? = none

  // The tabs that have seen all that's been done in the one that was played last.
  var up_to_date: List<Seat> = [:left, :right]
  for (seat, deed) in deeds {
    tab = tabs[Int(seat)]
    for other in tabs { other.hide() }
    wait(100ms)
    tab.show()
    before = desk_of(tab)
    match deed {
      :type_letter => type_keys(tab, "a")
      :ink_word => type_keys(tab, "<<<<<<<<so ")
      :turn_page => {
        tab.click(if before[0].starts_with("Terce") { "Nones" } else { "Terce" })
        if tab.is_visible("Start afresh") { tab.click("Start afresh") }
      }
      :watch => wait(2s)
      :come_back => {
        tab.reload()
        expect desk_of(tab) == kept
        up_to_date.push(seat)
        if played_last == seat { played_last = none }
        continue
      }
    }

    if deed != :watch { played_last = seat }
    if desk_of(tab) == before { continue }
    if played_last == seat { up_to_date = [seat] }
    if up_to_date.has(seat) { kept = desk_of(tab) }
  }

  expect desk_of(open_game()) == kept
}

test "whatever is done in two tabs, the page that was changed last is kept" {
  set_time_limit(300s)
  var rng = random.new(each(0..3)), deeds = List<(Seat, Deed)>()
  for _ in 0..16 {
    deed = if rng.below(3) == 0 { Deed.watch } else { Deed.all[rng.below(Deed.all.size)] }
    deeds.push((Seat.all[rng.below(2)], deed))
  }

  expect_last_change_is_kept(deeds)
}

test "whatever is done in one tab, the other's cat then leaves it alone" {
  set_time_limit(300s)
  deed = each(Deed.type_letter, :ink_word, :turn_page)
  expect_last_change_is_kept([
    (:left, :ink_word),
    (:right, :come_back),
    (:right, deed),
    (:left, :watch),
  ])
}

test "a tab that's only looked at neither replaces the played one's prints, nor stops them" {
  set_time_limit(300s)
  first = each(Seat.left, :right)
  expect_last_change_is_kept([
    (:left, :turn_page),
    (:right, :come_back),
    (first, :watch),
    (:left, :watch),
    (:right, :watch),
  ])
}

test "a page and results that were stored before there were commissions still open" {
  tab = open_game()
  kept = """
    \{"page":\{"folio":"terce","written":[\{"start":0,"text":"never"}],"quill":6,"typed":"ca",
    "prints":[\{"square":11,"letter":108}],"cheeses":2,"paid_line":0},
    "changed_at":"2027-01-01T00:00:00Z"}
    """
  store_page(tab, kept)
  store_earlier_release_results(tab, `{"by_folio":{"lauds":{"points":60,"stars":1}}}`)
  tab.reload()
  expect text_of(tab, "[aria-current=true]") == "Terce ☆☆☆"
    and text_of(tab, "#stars-lauds") == "★☆☆"
  expect text_of(tab, "#lines li") == "never" and text_of(tab, ".ledger dd") == "5|0 of 14|0"
  expect tab.is_visible("Ask the mouse (2 left)")
}

test "a page that's damaged or against the rules gives way to a fresh Lauds, and the stars stay" {
  set_time_limit(300s)
  tab = open_game()
  fresh = desk_of(tab)[1..].map(part => part)
  store_earlier_release_results(tab, `{"by_folio":{"lauds":{"points":60,"stars":1}}}`)
  tab.click("Nones")
  type_keys(tab, "the cat ")
  whole = stored_page(tab)
  for damaged in [
    whole[..whole.size / 2],
    whole.replace(`"cat"`, `"zzz"`),
    whole.replace(`"cheeses":3`, `"cheeses":9007199254740991`),
    whole.replace("nones", "compline"),
    "",
    "[".repeat(100_000),
  ] {
    store_page(tab, damaged)
    tab.reload()
    expect text_of(tab, "[aria-current=true]") == "Lauds ★☆☆" and desk_of(tab)[1..] == fresh
  }

  type_keys(tab, "so ")
  tab.reload()
  expect text_of(tab, "#lines li") == "so"
}

test "what a crash took comes back when it arrives, along with its record" {
  set_time_limit(120s)
  tab = open_game()
  type_keys(tab, "the ")
  stale = stored_page(tab)
  type_keys(tab, "cat/a/a/a/a/a/a/")
  (latest, finished) = (stored_page(tab), desk_of(tab))
  wait(1m)

  // A browser that's killed can forget its last minute of saves. Stet then puts the page back.
  store_page(tab, stale, is_heard: false)
  store_results(tab, none, is_heard: false)
  tab.reload()
  expect text_of(tab, "#lines li") == "the"
  store_page(tab, latest)
  expect desk_of(tab) == finished
}

test "if nothing can be stored, the game says so, and still plays by taps" {
  set_time_limit(120s)
  tab = open_with_prints()
  tab.resize(320, 568)
  expect text_of(tab, "[role=alert]") == ""
  store_page(tab, none)
  tab.set_storage_full(true)
  for word in ["the", "cat"] {
    for letter in word.chars { tab.tap("Letter {letter}") }
    tab.tap("Ink the word")
  }

  expect text_of(tab, "[role=alert]") == "This browser can’t keep your page."
  expect text_of(tab, ".ledger dd") == "16|1 of 10|0"
  type_keys(tab, "/a/a/a/a/a/a/")
  tab.click("On to Terce")
  type_keys(tab, "so ")
  expect text_of(tab, "#lines li") == "so" and not has_stored_page(tab)
}

// On a message of one's own, "happy" was changed to "birthday" once the H and the A were blots.
const changed_page = `{"page":{"folio":"lauds","written":[{"start":0,"text":"the"},{"start":4,"text":"cat"},{"start":8,"text":"a"}],"quill":10,"typed":"bir","prints":[{"square":8,"letter":104},{"square":9,"letter":97}],"cheeses":2,"paid_line":0,"message":["birthday","birthday","my","dear","old","furry","friend"],"is_own":true},"changed_at":"2027-01-08T12:00:00Z","played_at":"2027-01-08T12:00:00Z"}`

test "a stored page with every field opens, and is stored again with the same fields" {
  set_time_limit(120s)
  tab = open_game()
  store_page(tab, changed_page)
  tab.reload()
  expect text_of(tab, "#lines li") == "the cat a"
  expect text_of(tab, "#draft") == "Typing “bir” at line 1, square 11"
  expect text_of(tab, ".ledger dd") == "7|0 of 10|2"
  expect tab.is_visible("Ask the mouse (2 left)")
  expect text_of(tab, "#whisper") == "The mouse suggests: birthday"
  type_keys(tab, "thday ")
  expect text_of(tab, ".ledger dd") == "35|0 of 10|2"

  page = `{"folio":"lauds","written":[{"start":0,"text":"the"},{"start":4,"text":"cat"},{"start":8,"text":"a"},{"start":10,"text":"birthday"}],"quill":18,"typed":"","prints":[{"square":8,"letter":104},{"square":9,"letter":97}],"cheeses":2,"paid_line":0,"message":["birthday","birthday","my","dear","old","furry","friend"],"is_own":true}`
  now = json.decode<Dated>(stored_page(tab)).changed_at
  expect stored_page(tab) == "\{\"page\":{page},\"changed_at\":\"{now}\",\"played_at\":\"{now}\"}"
}

test "the same page gives way to a fresh Lauds if it isn't marked as one's own" {
  tab = open_game()
  fresh = desk_of(tab)
  store_page(tab, changed_page.replace(`"is_own":true`, `"is_own":false`))
  tab.reload()
  expect desk_of(tab) == fresh
}
