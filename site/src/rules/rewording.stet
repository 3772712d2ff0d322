// When a line may be given another word to owe.
import ./delivery
import ./grid { Word, line_of, lines }
import ./lexicon
import ./manuscript { Manuscript }
import ./planner

// Why a listed word can't take the place of a line's.
pub table Objection | remark: Str {
  not_own           | "Only a message of your own can be changed."
  not_owed          | "Only a word that’s still owed can be changed."
  already_inked     | "That word is already inked on this line, so it’s too late to owe it."
  barred            | "The prints on this line leave no way to write that word without a blot."
}

// Some prints are waiting on the line and can all be saved, but not along with the word.
pub spec fn is_barred(page: Manuscript, line: Int, word: Text) -> Bool {
  (any print in page.prints { line_of(print.square) == line and print.square >= page.quill })
    and (any plan: List<Word> { planner.saves_line(page, line, "", plan) })
    and every plan: List<Word> {
      not (planner.saves_line(page, line, "", plan) and planner.includes(plan, word))
    }
}

pub fn objection(page: Manuscript, line: Int, word: Str) -> Objection? {
  proved require lexicon.is_listed(word)
  claim result
    == if delivery.owed(page, line) is none {
      some(Objection.not_owed)
    } else if delivery.is_inked_on(page, line, word) {
      some(Objection.already_inked)
    } else if is_barred(page, line, word) {
      some(Objection.barred)
    } else {
      none
    }

  if delivery.owed(page, line) is none { return :not_owed }
  if page.written.any(inked => line_of(inked.start) == line and inked.text == word) {
    return :already_inked
  }

  if is_barred_by_search(page, line, word) { :barred } else { none }
}

// `is_barred` speaks of every plan, so it can't be run. This gives the same answer.
pub fn is_barred_by_search(page: Manuscript, line: Int, word: Str) -> Bool {
  proved require lexicon.is_listed(word) and line_of(page.quill) <= line < lines
  claim result == is_barred(page, line, word)

  plan = planner.plan_ignoring_typed(page, line) else return false
  not plan.is_empty() and planner.plan_ignoring_typed(page, line, word) is none
}

// So on a line that has no prints, or only those that the quill has passed, any word will do.
pub proof fn passed_prints_bar_nothing(page: Manuscript, line: Int, word: Text) {
  require every print in page.prints {
    line_of(print.square) != line or page.fate(print) != :waiting
  }

  claim not is_barred(page, line, word)
}
