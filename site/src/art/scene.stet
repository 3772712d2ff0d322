// Everything on the page, from the bottom layer to the top.
import browser
import ../game
import ../rules/delivery
import ../rules/folios { Folio }
import ../rules/grid { Print, Word }
import ./acrobat
import ./layout { point }
import ./mouse
import ./paint { Pen }
import ./parchment
import ./prints
import ./script
import ./tabby { Face }
import ./vines
import ./writing

// This part never changes.
pub fn draw_backdrop(pen: Pen) {
  parchment.draw(pen)
  vines.draw_stems(pen)
  acrobat.draw_spilled_ink(pen)
}

// The ink that has stopped moving. It only has to be drawn again when this value changes.
pub data DryInk { folio: Folio, words: List<Word>, delivered: List<Word>, prints: List<Print> }

pub fn dry_ink() -> DryInk {
  var words = List<Word>(), delivered = List<Word>()
  for index, word in game.page.written {
    if delivery.is_delivery(game.page, index) { delivered.push(word) } else { words.push(word) }
  }

  DryInk {
    folio: game.folio,
    words,
    delivered,
    prints: game.page.prints.filter(print => is_dry(print)),
  }
}

fn is_dry(print: Print) -> Bool { print.square < game.page.quill and game.age_of(print) >= 1.0 }

pub fn draw_dry(pen: Pen, dry: DryInk) {
  title = "The hour of {dry.folio.title}"
  script.draw_heading(pen, paint.vermilion, title, point(layout.width / 2.0, 60.0), 44.0)
  vines.draw_buds(pen, dry.folio.goal)
  for word in dry.words { writing.draw_word(pen, paint.ink, word) }
  for word in dry.delivered { writing.draw_delivered(pen, word) }
  for print in dry.prints { draw_print(pen, print) }
}

// This part is drawn on every frame.
pub fn draw_wet(pen: Pen) {
  writing.draw_cursor(pen, game.page, game.time)
  if game.whisper.is_empty() {
    writing.draw_count(pen, game.page, layout.width / F64(pen.canvas.client_width))
  }

  for word in game.whisper { writing.draw_word(pen, paint.pencil, word) }
  draft_color = if game.is_misspelled { paint.vermilion } else { paint.wet_ink }
  writing.draw_word(pen, draft_color, game.page.draft())
  for print in game.page.prints {
    if not is_dry(print) { draw_print(pen, print) }
  }

  mouse.draw(pen, game.mouse.cheeses, game.time)
  acrobat.draw(pen, game.cat, cat_face(), game.time)
}

fn draw_print(pen: Pen, print: Print) {
  age = game.age_of(print)
  match game.page.fate(print) {
    :waiting => prints.draw_waiting(pen, paw_color(print), print, age)
    :gilded => {
      prints.draw_capital(pen, print, age)
      earlier = game.page.prints_that_are(:gilded).count(other => other.square < print.square)
      if earlier < game.folio.goal { vines.draw_flower(pen, earlier, game.folio.goal, age) }
    }
    :blotted => prints.draw_blot(pen, print, age)
  }
}

// Once the word being typed has reached a print, its color tells what inking that word would do.
fn paw_color(print: Print) -> Text {
  draft = game.page.draft()
  if draft.absorbs(print) { return "#b07d0a" }
  if print.square < draft.end() { paint.vermilion } else { paint.ink }
}

fn cat_face() -> Face {
  recent = game.page.prints.filter(print => game.age_of(print) < 2.5)
  if recent.any(print => game.page.fate(print) == :blotted) { return :startled }
  if game.page.is_full() or recent.any(print => game.page.fate(print) == :gilded) {
    return :pleased
  }

  if game.time % 4.0 > 3.85 { :blinking } else { :watchful }
}
