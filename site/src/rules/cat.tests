import ./counting
import ./desks { Desk }
import ./helpers { commission_after, page_after, press, press_a_good_key }
import ./remarks
import ./score
import ./scribes { Careless, Habit, play_carefully }
import ./suggestions

fn wait(edit cat: Cat, edit page: Manuscript, seconds: Int) {
  for _ in 0..seconds * 20 { _ = cat.advance(edit page, 0.05) }
}

test "the cat makes its first prints, and then waits for the scribe to begin" (folio: Folio) {
  var cat = Cat(folio, 1), page = Manuscript()
  wait(edit cat, edit page, 60)
  expect page.prints.size == folio.at_once
  expect page.prints.all(print => folio.letters.bytes.has(print.letter))
  expect cat.activity == :resting and cat.spot() == ink_puddle
}

test "a scribe who dawdles gets up to two more prints" {
  var cat = Cat(:lauds, 1), page = page_after("the ")
  wait(edit cat, edit page, 14)
  expect page.prints.size == 2
  cat.notice_word()
  wait(edit cat, edit page, 14)
  expect page.prints.size == 2
  wait(edit cat, edit page, 4)
  expect page.prints.size == 3
  wait(edit cat, edit page, 11)
  expect page.prints.size == 3
  wait(edit cat, edit page, 4)
  expect page.prints.size == 4
  wait(edit cat, edit page, 100)
  expect page.prints.size == 4
}

test "the cat hurries when it has made too few prints for the goal" {
  var cat = Cat(:lauds, 1), page = page_after("a/a/")
  wait(edit cat, edit page, 14)

  // It paces itself as if 36 + 30 of the 126 squares were written, which is just over half.
  expect page.prints.size == 5
}

test "the cat stands on the square that it stamps" {
  seed = each(0..10)
  var cat = Cat(:lauds, seed), page = Manuscript()
  while cat.advance(edit page, 0.05) is none {}
  expect cat.spot().line * 18.0 + cat.spot().column == F64(page.prints[0].square)
}

test "so does a cat in a hurry, even at four frames a second" {
  var cat = Cat(:matins, each(0..10)), page = page_after("the cat is a scribe of the old hall ")
  for _ in 0..12 {
    print = cat.advance(edit page, 0.25) else continue
    expect cat.height() == 0.0 and cat.spot().line * 18.0 + cat.spot().column == F64(print.square)
  }

  expect page.prints.size >= 8
}

test "the cat turns in the air if the writing reaches its square" {
  seed = each(0..10)
  var cat = Cat(:lauds, seed), page = Manuscript()
  wait(edit cat, edit page, 1)
  expect cat.is_airborne()
  (above, target) = (cat.spot(), cat.to)
  press(edit page, "a/a/qu")
  cat.notice_writing(page)
  expect cat.spot() == above and cat.to != target
}

test "even a cat that isn't told of the writing can't land on it" {
  seed = each(0..10)
  var cat = Cat(:lauds, seed), page = Manuscript()
  wait(edit cat, edit page, 1)
  press(edit page, "a/question")
  wait(edit cat, edit page, 10)
  expect page.prints.size == 3 and page.prints.all(print => print.square > 26)
}

test "the cat leaves a full page alone" {
  var cat = Cat(:matins, 1), page = page_after("a/a/a/a/a/a/a/")
  wait(edit cat, edit page, 10)
  expect page.prints.is_empty() and cat.activity == :resting
}

test "a line with no room for its word gets no more prints, however long the scribe waits" {
  var cat = Cat(:lauds, each(0..10)), page = commission_after("the cat sleep ")
  wait(edit cat, edit page, 100)
  expect page.prints.size == 4 and page.prints.all(print => print.square >= 18)
}

fn play_steadily(folio: Folio, seed: Int) -> score.Tally {
  var cat = Cat(folio, seed), page = Manuscript()
  while not page.is_full() {
    wait(edit cat, edit page, 1)
    press_a_good_key(edit page)
    cat.notice_writing(page)
    if page.typed.is_empty() { cat.notice_word() }
  }

  score.tally(page)
}

test "at one good key a second, the cat makes enough prints for three stars" {
  set_time_limit(120s)
  seed = each(0..100)
  for folio in Folio.all { expect play_steadily(folio, seed).stars(folio.goal) == 3 }
}

test "at eight good keys a second, Vespers and Matins still earn three stars" {
  set_time_limit(120s)
  seed = each(0..50)
  for (folio, goal) in [(Folio.vespers, 20), (Folio.matins, 28)] {
    tally = play_carefully(Desk.plain(folio), seed, 8, 60, :takes_the_first_plan)
    expect tally.gilded >= goal and tally.blots == 0 and tally.stars(folio.goal) == 3
  }
}

test "at up to eight keys a second, a scribe who plans each line earns three stars on every folio" {
  set_time_limit(120s)
  habits: List<Habit> = [
    :takes_the_first_plan, :picks_any_word, :picks_long_words, :picks_and_ends_early,
  ]
  (keys_a_second, which, frames_a_second) = (each(1..=8), each(0..habits.size), each(20, 60))
  seed = 100 * keys_a_second + 10 * which + frames_a_second
  for folio in Folio.all {
    tally = play_carefully(Desk.plain(folio), seed, keys_a_second, frames_a_second, habits[which])
    expect tally.stars(folio.goal) == 3
  }
}

test "a page of one word a line earns no star, however quickly it's written" {
  (seed, frames_a_key) = (each(0..10), each(0, 8, 60))
  var cat = Cat(:matins, seed), page = Manuscript()
  for key in "a/a/a/a/a/a/a/".chars {
    for _ in 0..frames_a_key { _ = cat.advance(edit page, 1.0 / 60.0) }
    press(edit page, "{key}")
    cat.notice_writing(page)
  }

  expect score.tally(page).stars(28) == 0
}

// Gives the shortest time between two prints, in twentieths of a second, while each group of keys
// is typed at once and followed by a pause.
fn closest_prints(edit cat: Cat, edit page: Manuscript, groups: [Text], pause: Int) -> Int {
  var closest = 1000, since = 1000
  for keys in groups {
    press(edit page, keys)
    cat.notice_writing(page)
    for _ in 0..pause {
      since += 1
      if cat.advance(edit page, 0.05) is none { continue }
      (closest, since) = (min(closest, since), 0)
    }
  }

  closest
}

test "a slow writer never gets more than a print a second" {
  seed = each(0..10)
  steady = "question a question/a/a/the cat is a scribe/a/"
  (groups, pause): (List<Text>, Int) = each(
    (steady.bytes.map(key => "{Char(key)}"), 10),
    (["question ", "faithful ", "a/", "a/", "umbrella "], 90),
    (["", "a big cat is here ", "the old dog is in ", "a big cat is here "], 180),
  )
  var cat = Cat(:matins, seed), page = Manuscript()
  expect 20 <= closest_prints(edit cat, edit page, groups, pause) <= 22
}

test "the cat doesn't hurry over a page that was kept" {
  var page = page_after("the cat is a scribe of the old hall ")
  var cat = Cat(:matins, each(0..10), page)
  expect 20 <= closest_prints(edit cat, edit page, [""], 120) <= 22
}

test "the cat calms down six seconds after a rush" {
  seed = each(0..10)
  var cat = Cat(:matins, seed), page = Manuscript()
  expect closest_prints(edit cat, edit page, ["the cat is a scribe of the old hall "], 120) < 5
  expect 20 <= closest_prints(edit cat, edit page, ["a/"], 100) <= 22
}

test "a careless scribe is only given prints that can be saved, and nothing panics" (
  folio: Folio,
  seed: u16,
) {
  set_time_limit(120s)
  var scribe = Careless { cat: Cat(folio, seed), rng: random.new(seed) }
  while not scribe.page.is_full() {
    _ = scribe.take_turn()

    // The page works these out after every move.
    page = scribe.page
    _ = (
      suggestions.shelves(page),
      counting.counts(page),
      remarks.advice(page),
      scribe.mouse.whisper(page),
    )
  }

  tally = score.tally(scribe.page)
  expect tally.gilded + tally.blots == scribe.page.prints.size
}

// Gives the number of prints and the points, and a checksum of every print, hint and remark.
fn careless_page(folio: Folio) -> (Int, Int, Int) {
  var scribe = Careless { cat: Cat(folio, 7), rng: random.new(7), asks_often: true }, seen = ""
  while not scribe.page.is_full() {
    answer = scribe.take_turn()
    page = scribe.page
    seen.add(page.prints.map(print => "{print.name()}{print.square}").join(""))
    seen.add(scribe.mouse.whisper(page).map(word => word.text).join(" "))
    seen.add("{answer?.remark else remarks.advice(page)}")
  }

  var checksum = 0
  for byte in seen.bytes { checksum = (checksum * 31 + byte) % 1_000_003 }
  (scribe.page.prints.size, score.tally(scribe.page).points, checksum)
}

// These were recorded before there were commissions.
test careless_page {
  :lauds   => (17, 109, 470933)
  :terce   => (21, 96, 526029)
  :nones   => (22, 96, 808311)
  :vespers => (27, 77, 14451)
  :matins  => (34, 92, 976406)
}
