// The listed words that are shown beside the page.
import ./delivery
import ./grid { Print, Word, column_of, columns, line_of, place, squares }
import ./lexicon
import ./manuscript { Manuscript }

// Some of the words that have one length, and how many there are in all.
pub data Shelf { key length: Int, words: List<Word>, total: Int }

// The word is listed, finishes what's typed where it stands, and absorbs each print that the quill
// would pass in inking it.
pub spec fn is_harmless(page: Manuscript, word: Word) -> Bool {
  lexicon.is_listed(word.text)
    and word.text.starts_with(page.typed)
    and word.start == page.draft().start
    and word == place(word.text, page.quill)
    and word.is_on_one_line()
    and word.end() <= squares
    and every print in page.prints {
      not (page.quill <= print.square < word.next_start()) or word.absorbs(print)
    }
}

// If the owed word fits on the quill's line, this is that word, or both fit with a space between.
spec fn spares_owed_word(page: Manuscript, word: Word) -> Bool {
  due = delivery.owed(page, line_of(page.quill)) else return true
  free = columns - column_of(page.quill)
  due.size > free or word.text == due or word.text.size + 1 + due.size <= free
}

// These fit the line, finish what's typed, and blot nothing. Thinking of a word for a print is the
// game, so one that absorbs a print is only offered once the player has begun it.
fn fitting(page: Manuscript) -> List<Word> {
  waiting = page.prints_that_are(:waiting)
  start = page.draft().start
  lexicon.starting_with(page.typed)
    .map(text => place(text, page.quill))
    .filter(word => word.start == start and word.end() <= squares)
    .filter(word => waiting.all(print => {
      print.square >= word.next_start() or (word.absorbs(print) and not page.typed.is_empty())
    }))
}

// A click inks a word with no warning, so none of these takes the owed word's room.
fn offered(page: Manuscript) -> List<Word> {
  claim every word in result {
    if 1 <= word.text.size <= lexicon.longest_word { is_harmless(page, word) }
  }

  due = delivery.owed_with_room(page) else return fitting(page)
  fitting(page).filter(word => delivery.leaves_room(page, word, due))
}

// The owed word, if the list is only empty because that needs the room.
pub fn emptied_by(page: Manuscript) -> Text? {
  due = try delivery.owed_with_room(page)
  if offered(page).is_empty() and not fitting(page).is_empty() { due } else { none }
}

pub fn shelves(page: Manuscript) -> List<Shelf> {
  claim every shelf in result {
    every word in shelf.words { word.text.size == shelf.length and is_harmless(page, word) }
  }

  claim every shelf in result {
    every word in shelf.words { spares_owed_word(page, word) }
  }

  all = offered(page)
  var found = List<Shelf>()
  for length in 1..=lexicon.longest_word {
    words = all.filter(word => word.text.size == length)
    if words.is_empty() { continue }
    found.push(Shelf {
      length,
      words: sample(words, shelf_size(length), page.quill),
      total: words.size,
    })
  }

  found
}

table shelf_size(length: Int) -> Int {
  1..=3 => 5
  4..=5 => 4
  else  => 3
}

// Picks evenly from the whole alphabet. Each `shift` gives a different pick.
fn sample(words: [Word], count: Int, shift: Int) -> List<Word> {
  claim every word in result { words.has(word) }

  if words.size <= count { return words }
  stride = words.size / count
  List.filled_by(count, i => words[i * stride + (shift * 7 + 3) % stride])
}
