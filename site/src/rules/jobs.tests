import ./desks { Desk }
import ./keeping
import ./message { Message }

test "no word of the ten can be changed, unless the message was typed as one's own" {
  (offer, line) = (each(Commission.all), each(0..7))
  var desk = Desk.offered(offer)
  expect desk.job.reword(edit desk.page, line, "jam") fails Objection.not_own
  expect desk == Desk.offered(offer) and desk.page.message == offer.message()

  desk = Desk.own(offer.folio, offer.message())
  desk.job.reword(edit desk.page, line, " JAM! ")
  expect desk.page.message?.words.get(line) == "jam"
  expect desk.afresh().page.message == desk.page.message
}

test "a message that's changed into one of the ten is still one's own" {
  var desk = Desk.own(:lauds, Message.parse("never leave the fish near the cat"))
  desk.job.reword(edit desk.page, 3, "cream")
  expect keeping.restore(keeping.keep(desk)) == Desk.own(:lauds, Commission.cream.message())
}

test "a plain folio has no word to change" {
  var desk = Desk.plain(:lauds)
  expect desk.job.reword(edit desk.page, 0, "jam") fails Objection.not_own
}
