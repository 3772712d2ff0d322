// What a page is being written as.
import ./commissions { Commission }
import ./delivery
import ./folios { Folio }
import ./grid { Word, line_of, lines }
import ./manuscript { Manuscript, carries_on }
import ./message { Message }
import ./planner
import ./rewording { Objection }

// A player's own message is never one of the ten, even if it has the same words.
pub type Job = plain(Folio) | offered(Commission) | own(Folio, Message)

pub fn Job.new(folio: Folio, message: Message?, is_own: Bool) -> Job {
  claim result.folio() == folio and result.message() == message
  claim not (is_own and result is :offered(_))

  words = message else return :plain(folio)
  found = Commission.all.first_where(offer => offer.folio == folio and offer.message() == words)
  if found is some(offer) and not is_own { :offered(offer) } else { :own(folio, words) }
}

pub fn Job.folio(self) -> Folio {
  match self {
    :plain(folio) | :own(folio, _) => folio
    :offered(offer) => offer.folio
  }
}

pub fn Job.message(self) -> Message? {
  match self {
    :plain(_) => none
    :offered(offer) => offer.message()
    :own(_, message) => message
  }
}

// Changes a line's word to the one that was typed, on the page and for whenever it's written again.
pub fn Job.reword(edit self, edit page: Manuscript, line: Int, typed: Str) {
  // The ten commissions always keep their messages.
  claim if old self is not :own(_, _) { fails }
  claim if fails { identical(self, old self) and identical(page, old page) }
  claim if succeeds { self is :own(_, _) and @message() == page.message }
  claim @folio() == (old self).folio()

  // Nothing else on the page changes, and no word is delivered, missed or owed again by it.
  claim page.written == old page.written and page.typed == old page.typed
  claim page.quill == old page.quill and page.prints == old page.prints
  claim carries_on(old page, page)
  claim every other in 0..lines {
    delivery.standing(page, other) == delivery.standing(old page, other)
      and (other == line or delivery.word_for(page, other) == delivery.word_for(old page, other))
  }

  // Nobody has to choose between the new word and waiting prints that could all be saved.
  spec has_waiting = any print in old page.prints {
    line_of(print.square) == line and print.square >= old page.quill
  }

  claim if succeeds
      and has_waiting
      and (any plan: List<Word> { planner.saves_line(old page, line, plan) }) {
    any plan: List<Word> {
      planner.saves_line(page, line, plan) and planner.includes(plan, delivery.word_for(page, line))
    }
  }

  :own(folio, _) = copy self else fail Objection.not_own
  page.reword(line, message.parse_word(typed))
  self = Job(folio, page.message, true)
}
