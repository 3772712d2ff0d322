// How a page is put away, and taken out again. What was stored may have been damaged or forged, so
// it's written out afresh, under the same rules as any other page.
import json { Json }
import ./commissions { Commission }
import ./delivery
import ./desks { Desk }
import ./folios { Folio }
import ./grid { Letter, Print, Word, line_of, lines }
import ./hints { Mouse }
import ./jobs { Job }
import ./manuscript { Manuscript }
import ./message { Message }
import ./rewording

// A desk as it's stored. `is_own` says that the message was typed by the player.
pub data Kept {
  folio: Folio,
  written: List<Word>,
  quill: Int,
  typed: Text,
  prints: List<Print>,
  cheeses: Int,
  paid_line: Int?,
  message: List<Text>? = none,
  is_own: Bool = false,
}

Kept is Json

pub fn keep(desk: Desk) -> Kept {
  Desk { job, page, mouse } = desk
  Kept {
    folio: job.folio(),
    written: page.written,
    quill: page.quill,
    typed: page.typed,
    prints: page.prints,
    cheeses: mouse.cheeses,
    paid_line: mouse.paid_line,
    message: page.message?.words,
    is_own: job is :own(_),
  }
}

spec fn is_on_offer(folio: Folio, message: Message?) -> Bool {
  any offer in Commission.all { offer.folio == folio and offer.message() == message }
}

// A commission's name isn't stored, so it's known by its folio and its message. Any other message
// counts as the player's own, whether or not it's marked so.
fn job_for(folio: Folio, message: Message?, is_own: Bool) -> Job {
  claim result.folio() == folio and (result is :plain(_)) == (message is none)
  claim if result is :offered(offer) { offer.message() == message and not is_own }
  claim if result is :own(_) { is_own or not is_on_offer(folio, message) }

  words = message else return :plain(folio)
  if is_own { return :own(folio) }
  found = Commission.all.first_where(offer => offer.folio == folio and offer.message() == words)
  if found is some(offer) { :offered(offer) } else { :own(folio) }
}

// Gives none if the rules don't allow such a page. Each step below is one reason for that.
pub fn restore(kept: Kept) -> Desk? {
  claim if result is some(desk) {
    keep(desk) == Kept { ..kept, is_own: desk.job is :own(_) } and desk.mouse.cheeses <= 3
  }

  claim if result is some(desk) {
    match desk.job {
      :plain(_) => desk.page.message is none
      :offered(offer) => desk.page.message == offer.message() and not kept.is_own
      :own(folio) => kept.is_own or not is_on_offer(folio, desk.page.message)
    }
  }

  if not has_only_its_cats_letters(kept) { return none }
  message = message_in(kept) catch _ { return none }

  // The prints can all go on first. The words that were before one on its line, followed by the
  // plan that made it fair, are a plan for that line of a blank page.
  unwritten = try Manuscript.printed(kept.prints, message)
  page = written_out(unwritten, kept) catch _ { return none }
  if not could_have_its_message(unwritten, kept) { return none }
  mouse = try Mouse.after(page, kept.cheeses, kept.paid_line)
  desk = Desk { job: job_for(kept.folio, message, kept.is_own), page, mouse }
  if is_as_it_was_kept(desk, kept) { desk } else { none }
}

fn has_only_its_cats_letters(kept: Kept) -> Bool {
  kept.prints.all(print => kept.folio.letters.bytes.has(print.letter))
}

// Fails unless there's no message, or it's seven listed words.
fn message_in(kept: Kept) -> Message? { kept.message.map(words => Message(words)) }

// Inks the kept words, moves the quill on and types the unfinished word, as a player would have.
// Fails where the page would have refused the player.
fn written_out(take page: Manuscript, kept: Kept) -> Manuscript {
  for word in kept.written { ink(edit page, word) }
  if kept.quill > page.quill { page.break_line() }
  for byte in kept.typed.bytes { page.type_letter(Letter.of(byte) else break) }
  page
}

fn ink(edit page: Manuscript, word: Word) {
  if word.start > page.quill { page.break_line() }
  page.retype(word.text)
  page.ink_word()
}

// The cat's prints never bar a line's word. So if they do, it must be a word of the player's own,
// which was put in once the writing had lifted the bar.
fn could_have_its_message(unwritten: Manuscript, kept: Kept) -> Bool {
  for line in 0..lines {
    word = delivery.owed(unwritten, line) else continue
    if not rewording.is_barred_by_search(unwritten, line, word) { continue }
    if not (kept.is_own and lifts_bar(kept.written, unwritten, line)) { return false }
  }

  true
}

// Whether the quill stops on this line at a place where its word is still owed, and isn't barred.
fn lifts_bar(written: [Word], unwritten: Manuscript, line: Int) -> Bool {
  var page = copy unwritten
  for inked in written {
    ink(edit page, inked) catch _ { return false }
    if line_of(page.quill) != line { continue }
    word = delivery.owed(page, line) else return false
    if not rewording.is_barred_by_search(page, line, word) { return true }
  }

  false
}

// Writing out puts each word, and the quill, where the rules say. This finds any that were stored
// somewhere else, and any letter that no key types. Whose message it is has been left to `job_for`.
fn is_as_it_was_kept(desk: Desk, kept: Kept) -> Bool {
  Kept { ..keep(desk), is_own: kept.is_own } == kept
}

// Whatever comes back is the same folio, message, page and mouse, and so has the same score and
// cheese.
pub proof fn coming_back_changes_nothing(left: Desk) {
  claim if restore(keep(left)) is some(found) {
    found.job.folio() == left.job.folio() and found.page == left.page and found.mouse == left.mouse
  }

  // One's own message is still that, and one of the ten never comes back as one's own.
  claim if restore(keep(left)) is some(found) and left.page.message is some(message) {
    match left.job {
      :own(_) => found.job == left.job
      :offered(offer) => message != offer.message() or found.job is :offered(_)
      :plain(_) => true
    }
  }
}
