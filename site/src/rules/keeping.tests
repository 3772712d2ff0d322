import random
import ./cat { Cat }
import ./helpers { commission_after, plan_from, press }
import ./scribes { Careless }

test "each job is known again by its folio, its message and whose that is" {
  offer = each(Commission.all)
  for desk in [
    Desk.plain(offer.folio),
    Desk.offered(offer),
    Desk.own(offer.folio, offer.message()),
  ] {
    expect restore(keep(desk)) == desk
  }
}

test "a message that isn't on offer at its folio counts as the player's own" {
  (folio, text) = each((Folio.terce, Commission.cream.text), (Folio.lauds, "a a a a a a a"))
  desk = Desk.own(folio, Message.parse(text))
  expect restore(Kept { ..keep(desk), is_own: false }) == desk
}

test "a page with no message is a plain folio, even if it's marked as one's own" {
  expect restore(Kept { ..keep(Desk.plain(:nones)), is_own: true }) == Desk.plain(:nones)
}

fn play_and_come_back(fresh: Desk, seed: Int) {
  var scribe = Careless {
    cat: Cat(fresh.job.folio(), seed),
    rng: random.new(seed),
    page: fresh.page,
    delivers_often: true,
  }

  while not scribe.page.is_full() {
    _ = scribe.take_turn()
    if scribe.rng.below(10) > 0 and not scribe.page.is_full() { continue }
    desk = Desk { job: fresh.job, page: scribe.page, mouse: scribe.mouse }
    expect restore(json.decode<Kept>(json.encode(keep(desk)))) == desk
  }
}

test "every page that can be played comes back as it was" (folio: Folio, seed: u16) {
  set_time_limit(120s)
  play_and_come_back(Desk.plain(folio), seed)
}

test "so does every commission" {
  set_time_limit(180s)
  (offer, seed) = (each(Commission.all), each(0..6))
  fresh = if seed % 2 == 0 { Desk.own(offer.folio, offer.message()) } else { Desk.offered(offer) }
  play_and_come_back(fresh, 6 * Int(offer) + seed)
}

test "a message that isn't seven listed words is damage, and so is a print that spoils one" {
  var page = commission_after("the cat ")
  expect page.stamp(Print { square: 12, letter: 'n' }, plan_from(8, "and never"))
  text = json.encode(keep(Desk { job: :offered(:cream), page, mouse: Mouse() }))
  expect restore(json.decode<Kept>(text))?.page == page
  (from, to) = each(
    (`"cream"`, `"zzz"`),
    (`"cream"`, `"Cream"`),
    (`"cream"`, `"cream."`),
    (`"cream"`, `""`),
    (`"cream",`, ""),
    (`"cream","near"`, `"cream near"`),
    (`"cream"`, `"cream","cream"`),
    (`["never","leave","the","cream","near","the","cat"]`, "[]"),
    // These can all be absorbed, but not on a line that has "never".
    (
      `"prints":[`,
      `"prints":[{"square":3,"letter":115},{"square":7,"letter":115},{"square":9,"letter":115},{"square":15,"letter":115},`,
    ),
  )
  expect text.contains(from)
  expect restore(json.decode<Kept>(text.replace(from, to))) is none
}

// Line 2 has an H and an A in squares 9 and 10, which no line that has "birthday" could absorb.
fn comes_back_owing_birthday(keys: Str, is_own: Bool) -> Bool {
  var page = commission_after("", "my old cat is a good friend")
  for print in [Print { square: 26, letter: 'h' }, Print { square: 27, letter: 'a' }] {
    expect page.stamp(print, plan_from(18, "the old hat"))
  }

  press(edit page, keys)
  message: List<Text> = ["my", "birthday", "cat", "is", "a", "good", "friend"]
  restore(Kept { ..keep(Desk { job: :own(:lauds), page, mouse: Mouse() }), message, is_own })
    is not none
}

test comes_back_owing_birthday {
  // The word could have been changed once both prints were passed, or were past saving.
  "a/the cat a ", true            => true
  "a/the cat a birthday a/", true => true
  "a/the cat hat/a/", true        => true
  "a/the cat a kittens/", true    => true
  // Only a message of one's own can be changed.
  "a/the cat a ", false           => false
  "a/the cat a birthday ", false  => false
  // The prints have barred it wherever the quill has stood.
  "", true                        => false
  "a/", true                      => false
  "a/the cat ", true              => false
  "a/the cat zzz", true           => false
  "a/the cats ", true             => false
  "a/the cat/a/", true            => false
  "a/the cat birthday/", true     => false
  "a/birthday a ", true           => false
}

// It has a capital, a print that's waiting on line 2, and a hint for each.
fn sample() -> Kept {
  var page = Manuscript(), mouse = Mouse()
  expect page.stamp(Print { square: 5, letter: 'a' }, plan_from(0, "the cat"))
  expect page.stamp(Print { square: 24, letter: 't' }, plan_from(18, "the cat"))
  expect mouse.ask(edit page) == :whispered
  press(edit page, "the cat/")
  expect mouse.ask(edit page) == :whispered
  press(edit page, "so sa")
  keep(Desk { job: :plain(:lauds), page, mouse })
}

test "a page that the rules don't allow is refused" {
  text = json.encode(sample())
  expect restore(json.decode<Kept>(text)) is not none
  (from, to) = each(
    // A word is unlisted, empty, against another, too far on, split, or after an empty line.
    (`"cat"`, `"zzz"`),
    (`"cat"`, `""`),
    (`"start":4`, `"start":3`),
    (`"start":4`, `"start":5`),
    (`"start":4`, `"start":16`),
    (`"start":18`, `"start":36`),
    (`"start":0`, `"start":-1`),
    // The quill is in the writing, adrift, or off the page.
    (`"quill":21`, `"quill":19`),
    (`"quill":21`, `"quill":22`),
    (`"quill":21`, `"quill":54`),
    (`"quill":21`, `"quill":9223372036854775807`),
    // No keys could have typed these.
    (`"sa"`, `"Sa"`),
    (`"sa"`, `"sé"`),
    (`"sa"`, `"abcdefghijklmnopqrs"`),
    // A print is on another, off the page, too near the start, not this cat's, or can't be saved.
    (`"square":24`, `"square":5`),
    (`"square":24`, `"square":126`),
    (`"square":24`, `"square":-9223372036854775808`),
    (`"square":5`, `"square":0`),
    (`"letter":116`, `"letter":113`),
    (
      `"prints":[`,
      `"prints":[{"square":3,"letter":97},{"square":4,"letter":97},{"square":6,"letter":97},`,
    ),
    // The cheese doesn't add up, or was spent on a line that hasn't been reached.
    (`"cheeses":1`, `"cheeses":0`),
    (`"cheeses":1`, `"cheeses":-1`),
    (`"cheeses":1`, `"cheeses":3`),
    (`,"paid_line":1`, ""),
    (`"paid_line":1`, `"paid_line":2`),
  )
  expect text.contains(from)
  expect restore(json.decode<Kept>(text.replace(from, to))) is none
}

test "nothing that's stored makes the game panic" (stored: Kept) {
  // Most of these are refused at once, so each part is also tried in a page that's sound.
  sound = sample()
  for kept in [
    stored,
    Kept { ..sound, written: sound.written + stored.written },
    Kept { ..sound, prints: sound.prints + stored.prints },
    Kept { ..sound, quill: stored.quill },
    Kept { ..sound, message: stored.message, is_own: stored.is_own },
    Kept { ..sound, typed: stored.typed },
    Kept { ..sound, cheeses: stored.cheeses, paid_line: stored.paid_line },
  ] {
    desk = restore(kept) else continue
    is_offered = Commission.all.any(
      offer => offer.folio == kept.folio and offer.message().words == kept.message
    )
    is_own = kept.message is not none and (kept.is_own or not is_offered)
    expect keep(desk) == Kept { ..kept, is_own }
  }
}
