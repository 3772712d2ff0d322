// Everything that the player can do to a page.
import ./grid { Letter }
import ./hints { Answer, Mouse }
import ./manuscript { Manuscript, carries_on }

pub type Move =
  | letter(Letter)
  | whole_word(Text)
  | space
  | line_break
  | erase_letter
  | erase_word
  | ask_mouse

// Gives the mouse's answer, if it was asked.
pub fn apply(move: Move, edit page: Manuscript, edit mouse: Mouse) -> Answer? {
  claim carries_on(old page, page) and page.prints == old page.prints
  claim move == :ask_mouse or identical(mouse, old mouse)

  match move {
    :letter(letter) => page.type_letter(letter)
    :whole_word(text) => {
      page.retype(text)
      page.ink_word()
    }
    :space => page.ink_word()
    :line_break => page.break_line()
    :erase_letter => page.erase_letter()
    :erase_word => page.erase_word()
    :ask_mouse => return mouse.ask(edit page)
  }

  none
}
