// When a line may be given another word to owe.
import ./delivery
import ./grid { line_of }
import ./lexicon
import ./manuscript { Manuscript }
import ./planner

// Why a listed word can't take the place of a line's.
pub table Objection | remark: Str {
  not_own           | "Only a message of your own can be changed."
  not_owed          | "Only a word that’s still owed can be changed."
  already_inked     | "That word is already inked on this line, so it’s too late to owe it."
  spoiled           | "The prints on this line leave no way to write that word without a blot."
}

pub fn objection(page: Manuscript, line: Int, word: Str) -> Objection? {
  proved require lexicon.is_listed(word)

  if delivery.owed(page, line) is none { return :not_owed }
  if page.written.any(inked => line_of(inked.start) == line and inked.text == word) {
    return :already_inked
  }

  // `keeping.restore` asks this of every print, even one that the quill has passed.
  if planner.find_plan(Manuscript(), line, page.prints, word) is none { return :spoiled }
  if line == line_of(page.quill) and would_force_a_blot(page, word) { :spoiled } else { none }
}

// Whether prints are waiting on the quill's line that can be saved, but not along with this word.
fn would_force_a_blot(page: Manuscript, word: Str) -> Bool {
  proved require lexicon.is_listed(word)

  var erased = copy page
  erased.erase_word()
  plan = planner.finish_line(erased) else return false
  not plan.is_empty() and planner.finish_line(erased, word) is none
}
