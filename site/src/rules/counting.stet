// The numbers in the empty squares before the line's next print, which save the player from
// counting.
import ./grid { line_of }
import ./manuscript { Manuscript }

// `length` is how many letters the word being typed would have if it ended in this square.
pub data Count { square: Int, length: Int }

pub fn counts(page: Manuscript) -> List<Count> {
  // They begin where the next letter goes, and count on from the letters that are typed.
  spec cursor = page.draft().end()
  claim every i, count in result {
    count.square == cursor + i and count.length == page.typed.size + i + 1
  }

  // They reach the line's next print, and there are none if it has no more.
  spec ahead = page.prints.filter(
    print => print.square >= cursor and line_of(print.square) == line_of(page.draft().start)
  )
  claim every print in ahead { print.square >= cursor + result.size }
  claim if ahead.is_empty() {
    result.is_empty()
  } else {
    any print in ahead { print.square == cursor + result.size }
  }

  draft = page.draft()
  next =
    page.prints_that_are(:waiting).first_where(print => print.square >= draft.end()) else return []
  prove every print in ahead { draft.start <= next.square <= print.square }
  prove if ahead.first() is some(print) { line_of(next.square) == line_of(print.square) }
  if line_of(next.square) != line_of(draft.start) { return [] }
  var found = List<Count>()
  for square in draft.end()..next.square {
    found.push(Count { square, length: square - draft.start + 1 })
  }

  found
}
