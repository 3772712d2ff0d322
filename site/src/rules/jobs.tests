import ./helpers { commission_after, page_after }

test "each job is known again by its folio, its message and whose that is" {
  offer = each(Commission.all)
  for job in [Job.plain(offer.folio), Job.offered(offer), Job.own(offer.folio, offer.message())] {
    expect Job(job.folio(), job.message(), job is :own(_, _)) == job
  }
}

test "a message that isn't on offer at its folio counts as the player's own" {
  (folio, text) = each((Folio.terce, Commission.cream.text), (Folio.lauds, "a a a a a a a"))
  expect Job(folio, Message.parse(text), false) == :own(folio, Message.parse(text))
}

test "no word of the ten can be changed, unless the message was typed as one's own" {
  (offer, line) = (each(Commission.all), each(0..7))
  var job = Job.offered(offer), page = commission_after("", offer.text)
  expect job.reword(edit page, line, "jam") fails Objection.not_own
  expect job == :offered(offer) and page.message == offer.message()

  job = :own(offer.folio, offer.message())
  job.reword(edit page, line, " JAM! ")
  expect page.message?.words.get(line) == "jam" and job.message() == page.message
}

test "a message that's changed into one of the ten is still one's own" {
  text = "never leave the fish near the cat"
  var job = Job.own(:lauds, Message.parse(text)), page = commission_after("", text)
  job.reword(edit page, 3, "cream")
  expect job == :own(:lauds, Commission.cream.message())
}

test "a plain folio has no word to change" {
  var job = Job.plain(:lauds), page = page_after("")
  expect job.reword(edit page, 0, "jam") fails Objection.not_own
}
