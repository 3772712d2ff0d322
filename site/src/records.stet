// The best that the player has done on each folio and each of the ten commissions, which the
// browser keeps.
import json { Json }
import storage
import ./rules/jobs { Job }
import ./rules/score { Stars, Tally }

pub data Best { points: Int = 0, stars: Stars = 0 }
Best is Json

data Records { by_folio: Map<Text, Best> = Map(), by_commission: Map<Text, Best> = Map() }
Records is Json

// Unlike the usual area, :unsent outlasts a crash.
live saved = storage.slot("cat-helps-write.best", Records {}, area: :unsent)

// Earlier releases kept results here. They still count, but no more are added.
live earlier = storage.slot("cat-helps-write.records", Records {})

pub fn best(job: Job) -> Best { better(@saved.value.best(job), @earlier.value.best(job)) }

fn Records.best(self, job: Job) -> Best {
  match job {
    :plain(folio) => @by_folio.get(folio.name) else Best {}
    :offered(offer) => @by_commission.get(offer.name) else Best {}
    :own(_) => Best {}
  }
}

pub fn enter(job: Job, tally: Tally) {
  latest = Best { points: tally.points, stars: tally.stars(job.folio().goal) }
  match job {
    :plain(folio) => @saved.change(records => improve(edit records.by_folio, folio.name, latest))
    :offered(offer) =>
      @saved.change(records => improve(edit records.by_commission, offer.name, latest))
    :own(_) => {}
  }
}

fn improve(edit results: Map<Text, Best>, name: Str, latest: Best) {
  results[name] = better(latest, results.get(name) else Best {})
}

fn better(one: Best, other: Best) -> Best {
  Best { points: max(one.points, other.points), stars: max(one.stars, other.stars) }
}
