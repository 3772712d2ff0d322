// A page, along with what it's being written as and the mouse that's beside it.
import ./commissions { Commission }
import ./folios { Folio }
import ./hints { Mouse }
import ./jobs { Job }
import ./manuscript { Manuscript }
import ./message { Message }

pub data Desk { job: Job, page: Manuscript, mouse: Mouse }

pub fn Desk.plain(folio: Folio) -> Desk { blank(:plain(folio), none) }
pub fn Desk.offered(offer: Commission) -> Desk { blank(:offered(offer), offer.message()) }
pub fn Desk.own(folio: Folio, message: Message) -> Desk { blank(:own(folio), message) }

// What "Write it again" opens. It has the message as it now stands, with any words that changed.
pub fn Desk.afresh(self) -> Desk {
  claim result.job == @job and result.page.message == @page.message

  blank(@job, @page.message)
}

fn blank(job: Job, take message: Message?) -> Desk {
  Desk { job, page: Manuscript(message: message), mouse: Mouse() }
}
