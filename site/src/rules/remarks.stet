// The sentences that appear under the page.
import ./delivery
import ./grid { Print, Word, line_of, place, squares }
import ./hints { Answer }
import ./lexicon
import ./manuscript { Manuscript, Refusal }

pub fn for_refusal(page: Manuscript, refusal: Refusal) -> Text {
  match refusal {
    :no_room => "There is no room for another letter."
    :no_word => "Type a word first. Only one space goes between words."
    :unlisted => "“{page.typed}” is not in the word list. Backspace takes it back."
    :empty_line => "This is already a new line."
  }
}

// Tells what became of the prints that the quill has just passed.
pub fn for_passing(page: Manuscript, passed: [Print]) -> Text? {
  gilded = passed.filter(print => page.fate(print) == :gilded)
  blotted = passed.filter(print => page.fate(print) == :blotted)
  match (gilded.size, blotted.size) {
    (0, 0) => none
    (1, 0) => "Gilded {names(gilded)}. Just as you intended."
    (_, 0) => "Gilded {names(gilded)} in one word, for {gilded.size} times their worth!"
    (0, _) => "Blotted {names(blotted)}. The cat regrets nothing."
    else => "Gilded {names(gilded)}, but blotted {names(blotted)}."
  }
}

pub fn for_rewording(page: Manuscript, hint: [Word], line: Int) -> Text? {
  word = try delivery.owed(page, line)
  if line == line_of(page.quill) and delivery.owed_with_room(page) is none {
    return "There is no room for “{word}” on line {line + 1}, which now owes it."
  }

  // The new word may call for a warning, which this mustn't hide.
  if warning(page) is not none or hints.leaves_out_word(page, hint) { return none }
  "Line {line + 1} now owes “{word}”."
}

// What to say when nothing has just happened. A hint follows the typing, so it may have lost the
// owed word since the mouse was asked.
pub fn advice(page: Manuscript, hint: [Word] = []) -> Text {
  if page.is_full() { return "The page is finished." }
  if warning(page) is some(text) { return text }
  if hints.leaves_out_word(page, hint) { return Answer.left_out.remark }
  if page.typed.is_empty() {
    return if page.written.is_empty() {
      "Type everyday words, and try to reach each paw print with its own letter."
    } else {
      "Type the next word, or press Enter to end the line."
    }
  }

  if not lexicon.is_listed(page.typed) { return "Keep going…" }
  if reached(page).is_empty() { return "Press Space to ink “{page.typed}”." }
  "Press Space to ink “{page.typed}” and gild {names(reached(page))}."
}

// What's wrong with the word being typed, if anything.
fn warning(page: Manuscript) -> Text? {
  if page.typed.is_empty() { return none }
  endings = lexicon.starting_with(page.typed)
  if endings.is_empty() { return "No listed word starts with “{page.typed}”." }
  if endings.all(text => place(text, page.quill).end() > squares) {
    return "No listed word that starts with “{page.typed}” fits on the page."
  }

  if not lexicon.is_listed(page.typed) { return none }
  missed = reached(page).filter(print => not page.draft().absorbs(print))
  if not missed.is_empty() { return "Careful: “{page.typed}” would blot {names(missed)}." }
  owed = try delivery.crowded_out(page)
  "Careful: “{page.typed}” would leave no room for “{owed}” on line {line_of(page.quill) + 1}."
}

// The prints that the quill would pass in inking the word being typed.
fn reached(page: Manuscript) -> List<Print> {
  page.prints_that_are(:waiting).filter(print => print.square < page.draft().next_start())
}

fn names(prints: [Print]) -> Text { prints.map(print => "the {print.name()}").join(" and ") }
