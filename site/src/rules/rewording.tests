import json
import random
import ./cat { Cat }
import ./desks { Desk }
import ./folios { Folio }
import ./grid { Print }
import ./helpers { commission_after, plan_from, press }
import ./keeping { Kept }
import ./score
import ./scribes { Careless }

const greeting = "happy birthday my dear old furry friend"

// Gives the new message, or the name of the objection. Lines are counted from 1.
fn outcome(take page: Manuscript, line: Int, word: Str) -> Text {
  page.reword(line - 1, word) catch objection { return objection.name }
  page.message?.words.join(" ") else "none"
}

fn change_after(keys: Str, line: Int, word: Str) -> Text {
  outcome(commission_after(keys, greeting), line, word)
}

test change_after {
  "happy ", 5, "good"             => "happy birthday my dear good furry friend"
  "the ca", 1, "merry"            => "merry birthday my dear old furry friend"
  "", 7, "friend"                 => "happy birthday my dear old furry friend"
  "happy ", 1, "merry"            => "not_owed"
  "happy/cat/", 2, "cake"         => "not_owed"
  "a/a/a/a/a/a/a/", 7, "cat"      => "not_owed"
  "", 0, "cat"                    => "not_owed"
  "", 8, "cat"                    => "not_owed"
  "the cat ", 1, "the"            => "already_inked"
  // It may be inked on another line, or be the word that's being typed.
  "the cat/", 2, "cat"            => "happy cat my dear old furry friend"
  "the cat", 1, "cat"             => "cat birthday my dear old furry friend"
  // With no prints, it needn't have room.
  "the cat sleep ", 1, "birthday" => "birthday birthday my dear old furry friend"
}

// Stamps the letters that the sentence has in the chosen columns.
fn stamp_under(edit page: Manuscript, line: Int, sentence: Str, chosen: [Int]) {
  for column in chosen {
    print = Print { square: 18 * line + column, letter: sentence[column] }
    expect page.stamp(print, plan_from(18 * line, sentence))
  }
}

// Line 1 has a P in squares 14 and 15, and line 5 has an H and an A in squares 9 and 10.
fn change_among_prints(keys: Str, line: Int, word: Str) -> Text {
  var page = commission_after("", greeting)
  stamp_under(edit page, 0, "the cat is happy", [13, 14])
  stamp_under(edit page, 4, "the old hat", [8, 9])
  press(edit page, keys)
  outcome(page, line, word)
}

test change_among_prints {
  "", 5, "good"                         => "happy birthday my dear good furry friend"
  "", 5, "birthday"                     => "barred"
  "", 1, "merry"                        => "merry birthday my dear old furry friend"
  "the cat ", 1, "merry"                => "barred"
  "the cat ", 1, "apple"                => "apple birthday my dear old furry friend"
  // What's typed can be taken back.
  "zzz", 1, "merry"                     => "merry birthday my dear old furry friend"
  // These prints are gilded, or were already past saving.
  "the cat is puppy ", 1, "merry"       => "merry birthday my dear old furry friend"
  "the cat naps ", 1, "merry"           => "merry birthday my dear old furry friend"
  // These two are blots, and then capitals. Either way the quill has passed them.
  "a/a/a/a/the cat a ", 5, "birthday"   => "happy birthday my dear birthday furry friend"
  "a/a/a/a/the cat hat ", 5, "birthday" => "happy birthday my dear birthday furry friend"
  // The H is a blot. The A is waiting, and can be saved along with one word but not the other.
  "a/a/a/a/the cats ", 5, "kitten"      => "happy birthday my dear kitten furry friend"
  "a/a/a/a/the cats ", 5, "birthday"    => "barred"
}

// Whether listed words could carry on from the writing, and finish this line with its word.
fn can_be_finished(page: Manuscript, line: Int) -> Bool {
  var erased = copy page
  erased.erase_word()
  waiting = page.prints_that_are(:waiting)
  planner.find_plan(erased, line, waiting, delivery.owed(page, line)) is not none
}

test "however words are changed in play, the rest stays, and the page comes back" {
  set_time_limit(180s)
  (folio, seed) = (each(Folio.all), each(0..4))
  var scribe = Careless {
    cat: Cat(folio, seed),
    rng: random.new(10 * Int(folio) + seed),
    page: commission_after("", greeting),
  }

  var changes = 0
  while not scribe.page.is_full() {
    _ = scribe.take_turn()
    edit page = scribe.page
    edit rng = scribe.rng
    if rng.below(3) > 0 { continue }
    line = line_of(page.quill) + rng.below(2)
    words = if rng.below(4) == 0 { page.written.map(word => word.text) } else { lexicon.words }
    word = words.get(rng.below(max(words.size, 1))) else continue
    before = copy page
    page.reword(line, word) catch _ {
      expect page == before
      continue
    }

    changes += 1
    scribe.cat.notice_writing(page)
    expect score.tally(page) == score.tally(before) and delivery.owed(page, line) == word
    if page.prints_that_are(:waiting).any(print => line_of(print.square) == line) {
      expect can_be_finished(page, line) or not can_be_finished(before, line)
    }

    desk = Desk { job: :own(folio), page, mouse: scribe.mouse }
    expect keeping.restore(json.decode<Kept>(json.encode(keeping.keep(desk)))) == desk
  }

  expect changes > 0
}
