// What a page was begun as.
import ./commissions { Commission }
import ./folios { Folio }
import ./message { Message }

// A player's own message is never one of the ten, even if it has the same words.
pub type Job = plain(Folio) | offered(Commission) | own(Folio, Message)

pub fn Job.new(folio: Folio, message: Message?, is_own: Bool) -> Job {
  claim result.folio() == folio and result.message() == message
  claim not (is_own and result is :offered(_))

  words = message else return :plain(folio)
  found = Commission.all.first_where(offer => offer.folio == folio and offer.message() == words)
  if found is some(offer) and not is_own { :offered(offer) } else { :own(folio, words) }
}

pub fn Job.folio(self) -> Folio {
  match self {
    :plain(folio) | :own(folio, _) => folio
    :offered(offer) => offer.folio
  }
}

pub fn Job.message(self) -> Message? {
  match self {
    :plain(_) => none
    :offered(offer) => offer.message()
    :own(_, message) => message
  }
}
