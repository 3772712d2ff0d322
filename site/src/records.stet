// The best that the player has done on each folio, which the browser keeps.
import json { Json }
import storage
import ./rules/folios { Folio }
import ./rules/score { Stars, Tally }

pub data Best { points: Int = 0, stars: Stars = 0 }
Best is Json

data Records { by_folio: Map<Text, Best> = Map() }
Records is Json

live saved = storage.slot("cat-helps-write.records", Records {})

pub fn best(folio: Folio) -> Best { @saved.value.by_folio.get(folio.name) else Best {} }

pub fn enter(folio: Folio, tally: Tally) {
  @saved.change(records => {
    edit record = records.by_folio.get_or_insert(folio.name, Best {})
    record.points = max(record.points, tally.points)
    record.stars = max(record.stars, tally.stars(folio.goal))
  })
}
