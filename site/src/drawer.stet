// The page that's on the desk, which the browser keeps.
//
// Tabs share the drawer, and it holds one page. This is the rule for whose that is:
// - A change by the player always goes in (`put`).
// - A print goes in too, unless another tab has overtaken this one (`put_print`).
// - A tab carries on with its own page, whatever the others put in. It only takes out a page from
//   before it was opened (`is_from_before_opening`).
import json { Json }
import storage
import ./game
import ./rules/desks { Desk }
import ./rules/keeping { Kept }

// `changed_at` is when this went in. `played_at` is when a tab that's been played in last put a
// page in, so a tab that's only been looked at passes it on unchanged.
data Dated { page: Kept, changed_at: Moment, played_at: Moment? = none }
Dated is Json

// Unlike the usual area, :unsent outlasts a crash. Stet's notice of a failed save would cover a
// phone's keys after every move.
live saved = storage.slot<Dated?>(
  "cat-helps-write.page",
  none,
  area: :unsent,
  shows_notice: false,
  on.outside_change: recover(),
)

pub live has_failed = @saved.has_failed

var opened_at = Clock.now()

// What was in the drawer when this tab last took a page out or put one in.
var seen: Dated? = none

// Whether the player has changed the page in this tab.
var is_played = false

pub fn put(desk: Desk) {
  @is_played = true
  save(keeping.keep(desk))
}

pub fn put_print(desk: Desk) {
  // News of a write reaches a tab late if the tab was frozen, or the write is one that a crash gave
  // back. The cat may step first, so the slot's value could be stale.
  @saved.read_again()
  page = keeping.keep(desk)
  if not is_overtaken(page) { save(page) }
}

// Whether the drawer has something that this tab hasn't seen, and that its page mustn't replace.
// That's anything but the same page with other prints, from a tab that's only been looked at.
fn is_overtaken(page: Kept) -> Bool {
  stored = @saved.value else return false
  if stored == @seen { return false }
  is_played_elsewhere = stored.played_at != @seen?.played_at
  is_played_elsewhere or without_prints(stored.page) != without_prints(page)
}

fn without_prints(page: Kept) -> Kept { Kept { ..page, prints: [] } }

fn save(page: Kept) {
  now = Clock.now()
  played_at = if @is_played { some(now) } else { @seen?.played_at }
  @saved.set(Dated { page, changed_at: now, played_at })
  @seen = @saved.value
}

task open_with_the_kept_page { take_out() }

fn take_out() {
  @seen = @saved.value
  stored = @saved.value else return
  if keeping.restore(stored.page) is some(desk) { game.resume(desk) }
}

// After a crash, the latest page only arrives a moment after the game has opened, and in the same
// way as another tab's.
fn recover() {
  if @saved.value is some(stored) and is_from_before_opening(stored) { take_out() }
}

fn is_from_before_opening(stored: Dated) -> Bool { stored.changed_at < @opened_at }
