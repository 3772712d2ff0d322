// Everything on the page, from the bottom layer to the top.
import browser
import ../game
import ../rules/grid { Print }
import ./acrobat
import ./layout { point }
import ./mouse
import ./paint { Pen }
import ./parchment
import ./prints
import ./script
import ./tabby { Face }
import ./vines
import ./writing

// This part never changes.
pub fn draw_backdrop(pen: Pen) {
  parchment.draw(pen)
  vines.draw_stems(pen)
  acrobat.draw_spilled_ink(pen)
}

pub fn draw(pen: Pen) {
  title = "The hour of {game.folio.title}"
  script.draw_heading(pen, paint.vermilion, title, point(layout.width / 2.0, 64.0), 48.0)
  ages = game.page.prints_that_are(:gilded).map(print => game.age_of(print))
  vines.draw_flowers(pen, game.folio.goal, ages)
  writing.draw_cursor(pen, game.page, game.time)
  if game.whisper.is_empty() { writing.draw_count(pen, game.page) }
  for word in game.whisper { writing.draw_word(pen, paint.pencil, word) }
  for word in game.page.written { writing.draw_word(pen, paint.ink, word) }
  draft_color = if game.is_misspelled { paint.vermilion } else { paint.wet_ink }
  writing.draw_word(pen, draft_color, game.page.draft())
  for print in game.page.prints { draw_print(pen, print) }
  mouse.draw(pen, game.mouse.cheeses, game.time)
  acrobat.draw(pen, game.cat, cat_face(), game.time)
}

fn cat_face() -> Face {
  recent = game.page.prints.filter(print => game.age_of(print) < 2.5)
  if recent.any(print => game.page.fate(print) == :blotted) { return :startled }
  if game.page.is_full() or recent.any(print => game.page.fate(print) == :gilded) {
    return :pleased
  }

  if game.time % 4.0 > 3.85 { :blinking } else { :watchful }
}

fn draw_print(pen: Pen, print: Print) {
  age = game.age_of(print)
  match game.page.fate(print) {
    :waiting => prints.draw_waiting(pen, paw_color(print), print, age)
    :gilded => prints.draw_capital(pen, print, age)
    :blotted => prints.draw_blot(pen, print, age)
  }
}

// Once the word being typed has reached a print, its color tells what inking that word would do.
fn paw_color(print: Print) -> Text {
  draft = game.page.draft()
  if draft.absorbs(print) { return "#b07d0a" }
  if print.square < draft.end() { paint.vermilion } else { paint.ink }
}
