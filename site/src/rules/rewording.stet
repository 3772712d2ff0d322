// When a line may be given another word to owe.
import ./delivery
import ./grid { Word, columns, line_of, lines }
import ./lexicon
import ./manuscript { Manuscript }
import ./planner

// Why a listed word can't take the place of a line's.
pub table Objection | remark: Str {
  not_own           | "Only a message of your own can be changed."
  not_owed          | "Only a word that’s still owed can be changed."
  already_inked     | "That word is already inked on this line, so it’s too late to owe it."
  spoiled           | "The prints on this line leave no way to write that word without a blot."
}

// The line's prints can all be absorbed along with the word. If some are waiting on the quill's
// line and can still be saved, that can be done from where the quill stands.
pub spec fn suits_prints(page: Manuscript, line: Int, word: Text) -> Bool {
  (any plan: List<Word> { planner.solves_line(plan, line, page.prints, word) })
    and (line != line_of(page.quill)
      or planner.finishes_line(page, "", [])
      or (every plan: List<Word> { not planner.finishes_line(page, "", plan) })
      or any plan: List<Word> {
        planner.finishes_line(page, "", plan) and planner.includes(plan, word)
      })
}

pub fn objection(page: Manuscript, line: Int, word: Str) -> Objection? {
  proved require lexicon.is_listed(word)
  claim result
    == if delivery.owed(page, line) is none {
      some(Objection.not_owed)
    } else if delivery.is_inked_on(page, line, word) {
      some(Objection.already_inked)
    } else if suits_prints(page, line, word) {
      none
    } else {
      some(Objection.spoiled)
    }

  if delivery.owed(page, line) is none { return :not_owed }
  if page.written.any(inked => line_of(inked.start) == line and inked.text == word) {
    return :already_inked
  }

  // `keeping.restore` asks this of every print, even one that the quill has passed.
  if planner.find_plan(Manuscript(), line, page.prints, word) is none { return :spoiled }
  if line == line_of(page.quill) and would_force_a_blot(page, word) { :spoiled } else { none }
}

// Whether prints are waiting on the quill's line that can be saved, but not along with this word.
fn would_force_a_blot(page: Manuscript, word: Str) -> Bool {
  proved require lexicon.is_listed(word)

  var erased = copy page
  erased.erase_word()
  plan = planner.finish_line(erased) else return false
  not plan.is_empty() and planner.finish_line(erased, word) is none
}

// So on a line that has no prints, any listed word will do.
pub proof fn any_word_suits_a_clean_line(page: Manuscript, line: Int, word: Text) {
  require 0 <= line < lines and lexicon.is_listed(word) and word.size <= lexicon.longest_word
  require every print in page.prints { line_of(print.square) != line }

  claim suits_prints(page, line, word)

  prove planner.solves_line([Word { start: line * columns, text: word }], line, page.prints, word)
}
