// Searches for words that absorb a line's prints. `Manuscript.stamp` checks each of the cat's
// plans, but the mouse's hints rest on the claims here.
import ./fair_play
import ./grid { Letter, Print, Word, column_of, columns, line_of, lines }
import ./lexicon
import ./manuscript { Manuscript }

part proofs/planner

type Search {
  line: Int,
  // The letter that each column has to get, where there's a print.
  wanted: List<Letter?> = List.filled(columns, none),
  // A word that the plan has to include.
  owed: Text?,
  // The columns from which every word has been tried, and whether that word was still to come.
  // Skipping them keeps the search short.
  dead_ends: Set<(Int, Bool)> = Set(),
}
  claim @line >= 0 and @wanted.size == columns

// The plan is listed words, a space apart, that stay on this line. The first is at `start`, and
// begins with `prefix`.
spec fn is_writable(plan: [Word], line: Int, start: Int, prefix: Str) -> Bool {
  (plan.is_empty() or (plan[0].start == start and plan[0].text.starts_with(prefix)))
    and (every i in 1..plan.size {
      plan[i].start == plan[i - 1].start + plan[i - 1].text.size + 1
    })
    and every word in plan {
      lexicon.is_listed(word.text)
        and start <= word.start
        and word.start + word.text.size <= (line + 1) * columns
    }
}

spec fn puts_letter(plan: [Word], square: Int, letter: u8) -> Bool {
  any word in plan {
    0 <= square - word.start < word.text.size and word.text[square - word.start] == letter
  }
}

spec fn absorbs_line(plan: [Word], line: Int, prints: [Print]) -> Bool {
  every print in prints {
    line_of(print.square) != line or puts_letter(plan, print.square, print.letter)
  }
}

pub spec fn includes(plan: [Word], owed: Text?) -> Bool {
  owed is none or any word in plan { word.text == owed }
}

// The player could write this plan on the quill's line or a later one, carrying on from `typed`,
// and it would absorb every print that's waiting there.
pub spec fn saves_line(page: Manuscript, line: Int, typed: Str, plan: [Word]) -> Bool {
  is_writable(plan, line, max(page.quill, line * columns), typed) and every print in page.prints {
    print.square < page.quill
      or line_of(print.square) != line
      or puts_letter(plan, print.square, print.letter)
  }
}

// Finds words that carry on from what's typed, and absorb each of `prints` that's on this line.
// If a word is `owed`, it's one of them.
pub fn find_plan(page: Manuscript, line: Int, prints: [Print], owed: Text? = none) -> List<Word>? {
  proved require if owed is some(text) { lexicon.is_listed(text) }

  // Two different letters in one square couldn't both be absorbed, but no page has those.
  spec agree = every one in prints {
    every other in prints { one.square != other.square or one == other }
  }

  claim if result is some(plan) {
    opening = fair_play.opening(page, line)
    line >= line_of(page.draft().start) and is_writable(plan, line, opening.start, opening.text)
  }

  claim if agree and result is some(plan) { absorbs_line(plan, line, prints) }
  claim if result is some(plan) { includes(plan, owed) }

  // A line that needs nothing gets an empty plan.
  claim if result is some(plan) and owed is none and absorbs_line([], line, prints) {
    plan.is_empty()
  }

  // It only gives up if there's no plan at all.
  claim if result is none and line_of(page.draft().start) <= line <= lines {
    opening = fair_play.opening(page, line)
    every plan: List<Word> {
      not (is_writable(plan, line, opening.start, opening.text)
        and absorbs_line(plan, line, prints)
        and includes(plan, owed))
    }
  }

  if line < line_of(page.draft().start) { return none }
  begun = fair_play.opening(page, line)
  var search = Search { line, owed }
  for at, print in prints {
    invariant every column in 0..columns {
      if search.wanted[column] is some(letter) {
        any asked in prints {
          asked.square == line * columns + column and asked.letter == letter
        }
      }
    }

    invariant every done in prints[..at] {
      line_of(done.square) != line
        or (done.square >= begun.start
          and (not agree or search.wanted[column_of(done.square)] == done.letter))
    }

    if line_of(print.square) != line { continue }
    if print.square < begun.start { return none }
    search.wanted[column_of(print.square)] = print.letter
  }

  prove every plan: List<Word> {
    if line <= lines
        and is_writable(plan, line, begun.start, begun.text)
        and absorbs_line(plan, line, prints)
        and includes(plan, owed) {
      can_finish(search.wanted, column_of(begun.start), begun.text, owed)
    }
  } by {
    a_plan_can_finish(search.wanted, line, column_of(begun.start), begun.text, owed, plan)
  }

  search.words_from(column_of(begun.start), begun.text, owed)
}

// Finds words that save the quill's line, where the first of them finishes the word being typed.
pub fn plan_keeping_typed(page: Manuscript, owed: Text? = none) -> List<Word>? {
  proved require if owed is some(text) { lexicon.is_listed(text) }
  spec line = line_of(page.quill)
  claim if result is some(plan) {
    saves_line(page, line, page.typed, plan) and includes(plan, owed)
  }

  claim if result is some(plan) and owed is none and saves_line(page, line, "", []) {
    plan.is_empty()
  }

  claim if result is none and page.draft().start == page.quill {
    every plan: List<Word> {
      not (saves_line(page, line, page.typed, plan) and includes(plan, owed))
    }
  }

  find_plan(page, line_of(page.quill), page.prints_that_are(:waiting), owed)
}

// Finds words that save the quill's line or a later one, as if the word being typed were taken
// back.
pub fn plan_ignoring_typed(page: Manuscript, line: Int, owed: Text? = none) -> List<Word>? {
  proved require line_of(page.quill) <= line <= lines
  proved require if owed is some(text) { lexicon.is_listed(text) }
  claim if result is some(plan) { saves_line(page, line, "", plan) and includes(plan, owed) }
  claim if result is some(plan) and owed is none and saves_line(page, line, "", []) {
    plan.is_empty()
  }

  claim if result is none {
    every plan: List<Word> {
      not (saves_line(page, line, "", plan) and includes(plan, owed))
    }
  }

  var erased = copy page
  erased.erase_word()
  find_plan(erased, line, page.prints_that_are(:waiting), owed)
}

fn Search.words_from(edit self, column: Int, prefix: Str, owed: Text?) -> List<Word>? {
  proved require column >= 0 and (owed is none or owed == @owed)
  proved require if owed is some(text) { lexicon.is_listed(text) }
  proved require are_dead(@dead_ends, @wanted, @owed)
  proved require prefix == "" or @dead_ends.is_empty()
  claim @line == old @line and @wanted == old @wanted and @owed == old @owed
  claim if result is none { not can_finish(@wanted, column, prefix, owed) }
  claim if prefix == "" { are_dead(@dead_ends, @wanted, @owed) }
  claim if result is some(plan) { includes(plan, owed) }
  claim if result is some(plan) and owed is none and @is_done_at(column) { plan.is_empty() }
  claim if result is some(plan) { is_writable(plan, @line, @line * columns + column, prefix) }
  claim if result is some(plan) {
    every at in column..columns {
      if @wanted[at] is some(letter) { puts_letter(plan, @line * columns + at, letter) }
    }
  }

  if owed is none and @is_done_at(column) { return [] }
  if @dead_ends.has((column, owed is not none)) { return none }
  start = @line * columns + column

  // The owed word goes as early as it can, so that a hint isn't padded out.
  if owed is some(text) {
    if column + text.size > columns { return none }
    if text.starts_with(prefix) and @allows(text, column) {
      if @words_from(column + text.size + 1, "", none) is some(rest) {
        return [Word { start, text }] + rest
      }
    }
  }

  for i in 0..lexicon.words.size {
    invariant every tried in 0..i {
      not leads_on(
        @wanted,
        column,
        prefix,
        owed,
        lexicon.words[turn(tried, start, lexicon.words.size)],
      )
    }

    // Each square begins at its own place in the list, or every plan would be "a a a a".
    text = lexicon.words[(i + (start + 1) * 1931) % lexicon.words.size]
    if not text.starts_with(prefix) or not @allows(text, column) { continue }
    var plan =
      @words_from(column + text.size + 1, "", if owed == text { none } else { owed }) else continue
    plan.insert(0, Word { start, text })
    return plan
  }

  prove every index in 0..lexicon.words.size {
    not leads_on(@wanted, column, prefix, owed, lexicon.words[index])
  } by {
    every_word_gets_a_turn(index, start, lexicon.words.size)
  }

  @dead_ends.add((column, owed is not none))
  none
}

fn Search.is_done_at(self, column: Int) -> Bool {
  column >= columns or @wanted[column..].all(letter => letter is none)
}

// Whether the word fits here, agrees with the prints under it, and has none under its space.
spec fn fits(wanted: [Letter?], text: Str, column: Int) -> Bool {
  end = column + text.size
  0 <= column
    and end <= wanted.size
    and (end == wanted.size or wanted[end] is none)
    and every at in column..end { wanted[at] is none or wanted[at] == text[at - column] }
}

fn Search.allows(self, text: Str, column: Int) -> Bool {
  proved require column >= 0
  claim result == fits(@wanted, text, column)

  end = column + text.size
  if end > columns or (end < columns and @wanted[end] is not none) { return false }
  for at in column..end {
    if @wanted[at] is some(letter) and text[at - column] != letter { return false }
  }

  true
}
