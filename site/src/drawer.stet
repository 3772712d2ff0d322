// The page that's on the desk, which the browser keeps.
import json { Json }
import storage
import ./game
import ./rules/keeping { Kept }

data Dated { page: Kept, changed_at: Moment }
Dated is Json

// Unlike the usual area, :unsent outlasts a crash. Stet's notice of a failed save would cover a
// phone's keys after every move.
live saved = storage.slot<Dated?>(
  "cat-helps-write.page",
  none,
  area: :unsent,
  shows_notice: false,
  on.outside_change: recover(),
)

pub live has_failed = @saved.has_failed

var opened_at = Clock.now()

pub fn put(page: Kept) { @saved.set(Dated { page, changed_at: Clock.now() }) }

task open_with_the_kept_page { take_out() }

fn take_out() {
  dated = @saved.value else return
  if keeping.restore(dated.page) is some(desk) { game.resume(desk) }
}

// After a crash, the latest page only arrives a moment after the game has opened. A page that has
// changed since then is another tab's, and this one carries on with its own.
fn recover() {
  if @saved.value is some(dated) and dated.changed_at < @opened_at { take_out() }
}
