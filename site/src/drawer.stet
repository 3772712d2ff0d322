// The page that's on the desk, which the browser keeps.
import json { Json }
import storage
import ./game
import ./rules/desks { Desk }
import ./rules/keeping { Kept }

// `played_at` is the latest change that was made in a tab where the player has done something.
data Dated { page: Kept, changed_at: Moment, played_at: Moment? = none }
Dated is Json

// Unlike the usual area, :unsent outlasts a crash. Stet's notice of a failed save would cover a
// phone's keys after every move.
live saved = storage.slot<Dated?>(
  "cat-helps-write.page",
  none,
  area: :unsent,
  shows_notice: false,
  on.outside_change: recover(),
)

pub live has_failed = @saved.has_failed

var opened_at = Clock.now()

// What was in the drawer when this tab last took a page out or put one in.
var seen: Dated? = none

// Whether the player has changed the page in this tab.
var is_played = false

// Keeps a page that the player has just changed, in place of any other.
pub fn put(desk: Desk) {
  @is_played = true
  save(keeping.keep(desk))
}

// Keeps a page that only the cat has changed, unless another tab has been played since.
pub fn put_print(desk: Desk) {
  page = keeping.keep(desk)
  @saved.read_again()
  if @saved.value is some(dated) and not is_followed_by(dated, page) { return }
  save(page)
}

// Another tab that's only been looked at may have added prints of its own, which don't count.
fn is_followed_by(dated: Dated, page: Kept) -> Bool {
  dated == @seen
    or (dated.played_at == @seen?.played_at and Kept { ..dated.page, prints: page.prints } == page)
}

fn save(page: Kept) {
  now = Clock.now()
  played_at = if @is_played { some(now) } else { @seen?.played_at }
  @saved.set(Dated { page, changed_at: now, played_at })
  @seen = @saved.value
}

task open_with_the_kept_page { take_out() }

fn take_out() {
  @seen = @saved.value
  dated = @saved.value else return
  if keeping.restore(dated.page) is some(desk) { game.resume(desk) }
}

// After a crash, the latest page only arrives a moment after the game has opened. A page that has
// changed since then is another tab's, and this one carries on with its own.
fn recover() {
  if @saved.value is some(dated) and dated.changed_at < @opened_at { take_out() }
}
