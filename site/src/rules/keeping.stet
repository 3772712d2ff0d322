// How a page is put away, and taken out again. What was stored may have been damaged or forged, so
// it's written out afresh, under the same rules as any other page.
import json { Json }
import ./commissions { Commission }
import ./delivery
import ./desks { Desk }
import ./folios { Folio }
import ./grid { Letter, Print, Word, line_of, lines }
import ./hints { Mouse }
import ./jobs { Job }
import ./manuscript { Manuscript }
import ./message { Message }
import ./mischief
import ./rewording

// A desk as it's stored. `is_own` says that the message was typed by the player.
pub data Kept {
  folio: Folio,
  written: List<Word>,
  quill: Int,
  typed: Text,
  prints: List<Print>,
  cheeses: Int,
  paid_line: Int?,
  message: List<Text>? = none,
  is_own: Bool = false,
}

Kept is Json

pub fn keep(desk: Desk) -> Kept {
  Desk { job, page, mouse } = desk
  Kept {
    folio: job.folio(),
    written: page.written,
    quill: page.quill,
    typed: page.typed,
    prints: page.prints,
    cheeses: mouse.cheeses,
    paid_line: mouse.paid_line,
    message: page.message?.words,
    is_own: job is :own(_),
  }
}

spec fn is_on_offer(folio: Folio, message: Message?) -> Bool {
  any offer in Commission.all { offer.folio == folio and offer.message() == message }
}

// A commission's name isn't stored, so it's known by its folio and its message. Any other message
// counts as the player's own, whether or not it's marked so.
fn job_for(folio: Folio, message: Message?, is_own: Bool) -> Job {
  claim result.folio() == folio and (result is :plain(_)) == (message is none)
  claim if result is :offered(offer) { offer.message() == message and not is_own }
  claim if result is :own(_) { is_own or not is_on_offer(folio, message) }

  words = message else return :plain(folio)
  if is_own { return :own(folio) }
  found = Commission.all.first_where(offer => offer.folio == folio and offer.message() == words)
  if found is some(offer) { :offered(offer) } else { :own(folio) }
}

// Gives none if the rules don't allow such a page.
pub fn restore(kept: Kept) -> Desk? {
  claim if result is some(desk) {
    keep(desk) == Kept { ..kept, is_own: desk.job is :own(_) } and desk.mouse.cheeses <= 3
  }

  claim if result is some(desk) {
    match desk.job {
      :plain(_) => desk.page.message is none
      :offered(offer) => desk.page.message == offer.message() and not kept.is_own
      :own(folio) => kept.is_own or not is_on_offer(folio, desk.page.message)
    }
  }

  // The prints can all go on first. The words that were before one on its line, followed by the
  // plan that made it fair, are a plan for that line of a blank page.
  var page = Manuscript()
  for print in kept.prints {
    if not kept.folio.letters.bytes.has(print.letter) { return none }
    step = try mischief.step_for(page, print)
    if not page.stamp(print, step.plan) { return none }
  }

  if kept.message is some(words) {
    page = manuscript.with_message(page, Message(words) catch _ { return none })
  }

  // That plan had the line's word too, unless the word has been changed since.
  var unexplained = List.filled_by(lines, line => line).filter(line => bars_its_word(page, line))
  write_out(edit page, kept, edit unexplained) catch _ { return none }
  if not unexplained.is_empty() { return none }
  mouse = try Mouse.after(page, kept.cheeses, kept.paid_line)
  desk = Desk { job: job_for(kept.folio, page.message, kept.is_own), page, mouse }
  if keep(desk) == Kept { ..kept, is_own: desk.job is :own(_) } { desk } else { none }
}

// Whether the line couldn't be given its word now, if it had another.
fn bars_its_word(page: Manuscript, line: Int) -> Bool {
  word = delivery.word_for(page, line) else return false
  rewording.objection(page, line, word) is not none
}

// A line is explained if the quill stops on it where the player could have changed to its word.
fn write_out(edit page: Manuscript, kept: Kept, edit unexplained: List<Int>) {
  for word in kept.written {
    if word.start > page.quill { page.break_line() }
    page.retype(word.text)
    page.ink_word()
    if kept.is_own {
      unexplained.retain(line => line != line_of(page.quill) or bars_its_word(page, line))
    }
  }

  if kept.quill > page.quill { page.break_line() }
  for byte in kept.typed.bytes { page.type_letter(Letter.of(byte) else return) }
}

// Whatever comes back is the same folio, message, page and mouse, and so has the same score and
// cheese.
pub proof fn coming_back_changes_nothing(left: Desk) {
  claim if restore(keep(left)) is some(found) {
    found.job.folio() == left.job.folio() and found.page == left.page and found.mouse == left.mouse
  }

  // One's own message is still that, and one of the ten never comes back as one's own.
  claim if restore(keep(left)) is some(found) and left.page.message is some(message) {
    match left.job {
      :own(_) => found.job == left.job
      :offered(offer) => message != offer.message() or found.job is :offered(_)
      :plain(_) => true
    }
  }
}
