// The state of the game, and what the player can do to it.
import ./rules/folios { Folio }
import ./rules/grid { Letter }
import ./rules/lexicon
import ./rules/manuscript { Manuscript, Refusal }

pub type Move = letter(Letter) | space | line_break | erase_letter | erase_word

pub var folio = Folio.lauds
pub var page = Manuscript()

// What the page has to say about the latest move.
pub var remark = ""

// The seconds for which the game has run.
pub var time = 0.0

pub live is_misspelled = lexicon.starting_with(@page.typed).is_empty()

pub fn advance(seconds: F64) { @time += seconds }

pub fn play(move: Move) {
  if @page.is_full() { return }
  @remark = ""
  apply(move) catch refusal { @remark = explain(refusal) }
}

fn apply(move: Move) {
  match move {
    :letter(letter) => @page.type_letter(letter)
    :space => @page.ink_word()
    :line_break => @page.break_line()
    :erase_letter => @page.erase_letter()
    :erase_word => @page.erase_word()
  }
}

fn explain(refusal: Refusal) -> Text {
  match refusal {
    :no_room => "There is no room for another letter."
    :no_word => "Type a word first. Only one space goes between words."
    :unlisted => "“{@page.typed}” is not in the word list. Backspace takes it back."
    :empty_line => "This is already a new line."
  }
}
