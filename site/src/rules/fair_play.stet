// The two checks that every new print has to pass. `Manuscript.stamp` claims what they add up to.
import ./delivery
import ./grid { Print, Word, columns, line_of, place, squares }
import ./lexicon
import ./manuscript { Manuscript }

// Even between words, the cat leaves this many squares free in front of the quill.
const elbow_room = 3

pub spec fn is_fair(page: Manuscript, print: Print, plan: [Word]) -> Bool {
  is_clear(page, print.square) and is_rescue(page, print, plan)
}

// The first square that's past the word being typed and its space, however that word is finished.
pub fn first_safe_square(page: Manuscript) -> Int {
  nearest = page.draft().end() + elbow_room
  if page.typed.is_empty() { return nearest }
  ends = lexicon.starting_with(page.typed).map(text => place(text, page.quill).end())
  max(nearest, (ends.max() else 0) + 1)
}

pub fn is_clear(page: Manuscript, square: Int) -> Bool {
  first_safe_square(page) <= square < squares and page.prints.all(print => print.square != square)
}

// Where the next word on this line would start, and the letters that it already has.
pub fn opening(page: Manuscript, line: Int) -> Word {
  draft = page.draft()
  if line == line_of(draft.start) { return draft }
  moves_here = line == line_of(draft.start) + 1 and must_move_down(page)
  Word { start: line * columns, text: if moves_here { page.typed } else { "" } }
}

// Whether the word being typed can be finished, but not on the line where it stands.
fn must_move_down(page: Manuscript) -> Bool {
  start = page.draft().start
  endings = lexicon.starting_with(page.typed)
  not endings.is_empty() and endings.all(text => place(text, page.quill).start > start)
}

// Whether writing `plan` would absorb a new print, along with all the others on its line, and
// deliver any word that's owed there.
pub fn is_rescue(page: Manuscript, print: Print, plan: [Word]) -> Bool {
  line = line_of(print.square)
  can_be_written(plan, opening(page, line), line)
    and includes(plan, delivery.owed(page, line))
    and is_absorbed(print, plan)
    and page.prints.all(other => {
      line_of(other.square) != line or is_absorbed(other, page.written) or is_absorbed(other, plan)
    })
}

fn includes(plan: [Word], owed: Text?) -> Bool {
  owed is none or plan.any(word => word.text == owed)
}

fn is_absorbed(print: Print, words: [Word]) -> Bool { words.any(word => word.absorbs(print)) }

fn can_be_written(plan: [Word], begun: Word, line: Int) -> Bool {
  first = plan.first() else return false
  first.start == begun.start
    and first.text.starts_with(begun.text)
    and plan.all(word => lexicon.is_listed(word.text) and word.end() <= (line + 1) * columns)
    and is_single_spaced(plan)
}

fn is_single_spaced(plan: [Word]) -> Bool {
  for i in 1..plan.size {
    if plan[i].start != plan[i - 1].end() + 1 { return false }
  }

  true
}
