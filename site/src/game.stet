// The state of the game, and what the player can do to it.
import ./drawer
import ./records
import ./rules/cat { Cat }
import ./rules/desks { Desk }
import ./rules/folios { Folio }
import ./rules/grid { Print }
import ./rules/hints { Mouse }
import ./rules/jobs { Job }
import ./rules/lexicon
import ./rules/manuscript { Manuscript }
import ./rules/moves { Move }
import ./rules/remarks
import ./rules/score
import ./sound

pub var job = Job.plain(:lauds)
pub var page = Manuscript()
pub var cat = new_cat(:lauds, Manuscript())
pub var mouse = Mouse()

// What the page has to say about the latest move.
var reaction: Text? = none

// The seconds for which the game has run.
pub var time = 0.0

// When the print in each square was stamped, gilded or blotted.
var marked_at = Map<Int, F64>()

pub live folio = @job.folio()
pub live tally = score.tally(@page)
pub live remark = @reaction else remarks.advice(@page, @whisper)
pub live whisper = @mouse.whisper(@page)
pub live is_misspelled = lexicon.starting_with(@page.typed).is_empty()

fn new_cat(chosen: Folio, sheet: Manuscript) -> Cat {
  Cat(chosen, Random.below(1_000_000_000), sheet)
}

pub fn on_desk() -> Desk { Desk { job: @job, page: @page, mouse: @mouse } }

pub fn resume(desk: Desk) {
  @job = desk.job
  @page = desk.page
  @cat = new_cat(desk.job.folio(), desk.page)
  @mouse = desk.mouse
  @marked_at = Map()
  @reaction = none

  // A crash can take the record of a finished page, and leave the page.
  if @page.is_full() { records.enter(@job, @tally) }
}

pub fn open(fresh: Desk) {
  resume(fresh)
  drawer.put(on_desk())
  scroll_to_page()
  @reaction = if fresh.job is :plain(_) {
    "{@folio.mood} Gild {@folio.goal} prints to fill the margins with flowers."
  } else {
    "{@folio.mood} Gild {@folio.goal} prints, and give each line its word."
  }
}

// A print that came back with a kept page has long been dry.
pub fn age_of(print: Print) -> F64 { @time - (@marked_at.get(print.square) else -60.0) }

pub fn advance(seconds: F64) {
  @time += seconds
  print = @cat.advance(edit @page, seconds) else return
  @marked_at[print.square] = @time
  drawer.put_print(on_desk())
  sound.thump()
}

// Space and Enter only write while the desk has the focus, since a button would take them.
pub fn focus_desk() { Window.focus("desk") }

// On a phone, the message and a finished page's buttons are below the page, and reaching them
// scrolls it away.
pub fn scroll_to_page() { Window.scroll("html", 0, 0) }

pub fn play(move: Move) {
  if @page.is_full() { return }
  focus_desk()
  sound.wake()
  sound.scratch()
  @reaction = none
  waiting = @page.prints_that_are(:waiting)
  before = on_desk()
  apply(move) catch refusal { @reaction = remarks.for_refusal(@page, refusal) }

  // A key that changes nothing leaves another tab's page as the one that's kept.
  if on_desk() != before { drawer.put(on_desk()) }
  @cat.notice_writing(@page)
  if @page.written.size > before.page.written.size { @cat.notice_word() }
  if @page.quill > before.page.quill {
    settle(waiting.filter(print => @page.fate(print) != :waiting))
  }
}

// If this fails, nothing has changed.
pub fn reword(line: Int, typed: Str) {
  before = on_desk()
  @job.reword(edit @page, line, typed)
  if on_desk() != before { drawer.put(on_desk()) }
  @cat.notice_writing(@page)
  @reaction = remarks.for_rewording(@page, @whisper, line)
}

// The quill has moved on, past these prints.
fn settle(passed: [Print]) {
  @reaction = remarks.for_passing(@page, passed)
  for print in passed { @marked_at[print.square] = @time }
  sound_fates(passed)
  if @page.is_full() { records.enter(@job, @tally) }
}

fn apply(move: Move) {
  if moves.apply(move, edit @page, edit @mouse) is some(answer) { @reaction = answer.remark }
}

fn sound_fates(passed: [Print]) {
  gilded = passed.count(print => @page.fate(print) == :gilded)
  for i in 0..gilded { sound.chime(@tally.gilded - gilded + i, 0.12 * F64(i)) }
  if gilded < passed.size { sound.splat() }
}
