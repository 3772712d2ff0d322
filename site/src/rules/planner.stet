// Searches for words that absorb a line's prints. Nothing here is trusted, since
// `Manuscript.stamp` checks each plan that it's given.
import ./fair_play
import ./grid { Letter, Print, Word, column_of, columns, line_of }
import ./lexicon
import ./manuscript { Manuscript }

type Search {
  line: Int,
  // The letter that each column has to get, where there's a print.
  wanted: List<Letter?> = List.filled(columns, none),
  // The columns from which every word has been tried. Skipping them keeps the search short.
  dead_ends: Set<Int> = Set(),
}

// Finds words that carry on from what's typed, and absorb each of `prints` that's on this line.
pub fn find_plan(page: Manuscript, line: Int, prints: [Print]) -> List<Word>? {
  if line < line_of(page.draft().start) { return none }
  begun = fair_play.opening(page, line)
  var search = Search { line }
  for print in prints {
    if line_of(print.square) != line { continue }
    if print.square < begun.start { return none }
    search.wanted[column_of(print.square)] = print.letter
  }

  search.words_from(column_of(begun.start), begun.text)
}

// Finds words for the rest of the line that's being written.
pub fn finish_line(page: Manuscript) -> List<Word>? {
  find_plan(page, line_of(page.quill), page.prints_that_are(:waiting))
}

fn Search.words_from(edit self, column: Int, prefix: Str) -> List<Word>? {
  if @is_done_at(column) { return [] }
  if @dead_ends.has(column) { return none }
  start = @line * columns + column
  for i in 0..lexicon.words.size {
    // Each square begins at its own place in the list, or every plan would be "a a a a".
    text = lexicon.words[(i + (start + 1) * 1931) % lexicon.words.size]
    if not text.starts_with(prefix) or not @allows(text, column) { continue }
    var plan = @words_from(column + text.size + 1, "") else continue
    plan.insert(0, Word { start, text })
    return plan
  }

  @dead_ends.add(column)
  none
}

fn Search.is_done_at(self, column: Int) -> Bool {
  column >= columns or @wanted[column..].all(letter => letter is none)
}

// Whether the word fits here, agrees with the prints under it, and has none under its space.
fn Search.allows(self, text: Str, column: Int) -> Bool {
  end = column + text.size
  if end > columns or (end < columns and @wanted[end] is not none) { return false }
  for at in column..end {
    if @wanted[at] is some(letter) and text[at - column] != letter { return false }
  }

  true
}
