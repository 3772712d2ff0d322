// What a page is being written as.
import ./commissions { Commission }
import ./delivery
import ./folios { Folio }
import ./grid { Word, line_of, lines }
import ./manuscript { Manuscript, carries_on }
import ./message
import ./planner
import ./rewording { Objection }

// The message isn't part of this, since it's on the page. A player's own is never one of the ten,
// even if it has the same words.
pub type Job = plain(Folio) | offered(Commission) | own(Folio)

pub fn Job.folio(self) -> Folio {
  match self {
    :plain(folio) | :own(folio) => folio
    :offered(offer) => offer.folio
  }
}

// Changes a line's word to the one that was typed.
pub fn Job.reword(self, edit page: Manuscript, line: Int, typed: Str) {
  // The ten commissions always keep their messages.
  claim if self is not :own(_) { fails }
  claim if fails { identical(page, old page) }

  // Nothing else on the page changes, and no word is delivered, missed or owed again by it.
  claim page.written == old page.written and page.typed == old page.typed
  claim page.quill == old page.quill and page.prints == old page.prints
  claim carries_on(old page, page)
  claim every other in 0..lines {
    delivery.standing(page, other) == delivery.standing(old page, other)
      and (other == line or delivery.word_for(page, other) == delivery.word_for(old page, other))
  }

  // Nobody has to choose between the new word and waiting prints that could all be saved.
  spec has_waiting = any print in old page.prints {
    line_of(print.square) == line and print.square >= old page.quill
  }

  claim if succeeds
      and has_waiting
      and (any plan: List<Word> { planner.saves_line(old page, line, "", plan) }) {
    any plan: List<Word> {
      planner.saves_line(page, line, "", plan)
        and planner.includes(plan, delivery.word_for(page, line))
    }
  }

  if self is not :own(_) { fail Objection.not_own }
  page.reword(line, message.parse_word(typed))
}
