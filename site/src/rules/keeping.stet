// How a page is put away, and taken out again. What was stored may have been damaged or forged, so
// it's written out afresh, under the same rules as any other page.
import json { Json }
import ./folios { Folio }
import ./grid { Letter, Print, Word }
import ./hints { Mouse }
import ./manuscript { Manuscript }
import ./message { Message }
import ./mischief

// `is_own` says that the page's message was typed by the player.
pub data Desk { folio: Folio, page: Manuscript, mouse: Mouse, is_own: Bool = false }

pub data Kept {
  folio: Folio,
  written: List<Word>,
  quill: Int,
  typed: Text,
  prints: List<Print>,
  cheeses: Int,
  paid_line: Int?,
  message: List<Text>? = none,
  is_own: Bool = false,
}

Kept is Json

pub fn keep(desk: Desk) -> Kept {
  Desk { folio, page, mouse, is_own } = desk
  Kept {
    folio,
    written: page.written,
    quill: page.quill,
    typed: page.typed,
    prints: page.prints,
    cheeses: mouse.cheeses,
    paid_line: mouse.paid_line,
    message: page.message?.words,
    is_own,
  }
}

// Gives none if the rules don't allow such a page.
pub fn restore(kept: Kept) -> Desk? {
  claim if result is some(desk) { keep(desk) == kept and desk.mouse.cheeses <= 3 }

  // The prints can all go on first. The words that were before one on its line, followed by the
  // plan that made it fair, are a plan for that line of a blank page, and one of them is its word.
  var page = Manuscript()
  if kept.message is some(words) {
    page = Manuscript(message: Message(words) catch _ { return none })
  }

  for print in kept.prints {
    if not kept.folio.letters.bytes.has(print.letter) { return none }
    step = try mischief.step_for(page, print)
    if not page.stamp(print, step.plan) { return none }
  }

  write_out(edit page, kept) catch _ { return none }
  mouse = try Mouse.after(page, kept.cheeses, kept.paid_line)
  desk = Desk { folio: kept.folio, page, mouse, is_own: kept.is_own }
  if keep(desk) == kept { desk } else { none }
}

fn write_out(edit page: Manuscript, kept: Kept) {
  for word in kept.written {
    if word.start > page.quill { page.break_line() }
    page.retype(word.text)
    page.ink_word()
  }

  if kept.quill > page.quill { page.break_line() }
  for byte in kept.typed.bytes { page.type_letter(Letter.of(byte) else return) }
}

// Whatever comes back is the same folio, message, page and mouse, and so has the same score and
// cheese.
pub proof fn coming_back_changes_nothing(left: Desk) {
  claim if restore(keep(left)) is some(found) { found == left }
}
