test "each job is known again by its folio, its message and whose that is" {
  offer = each(Commission.all)
  for job in [Job.plain(offer.folio), Job.offered(offer), Job.own(offer.folio, offer.message())] {
    expect Job(job.folio(), job.message(), job is :own(_, _)) == job
  }
}

test "a message that isn't on offer at its folio counts as the player's own" {
  (folio, text) = each((Folio.terce, Commission.cream.text), (Folio.lauds, "a a a a a a a"))
  expect Job(folio, Message.parse(text), false) == :own(folio, Message.parse(text))
}
