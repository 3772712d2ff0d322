// Everything that the player can do to a page.
import ./grid { Letter, place }
import ./hints { Answer, Mouse }
import ./manuscript { Manuscript, carries_on }
import ./suggestions { is_harmless }

pub type Move =
  | letter(Letter)
  | whole_word(Text)
  | space
  | line_break
  | erase_letter
  | erase_word
  | ask_mouse

// Gives the mouse's answer, if it was asked.
pub fn apply(move: Move, edit page: Manuscript, edit mouse: Mouse) -> Answer? {
  claim carries_on(old page, page) and page.prints == old page.prints
  claim page.message == old page.message
  claim move == :ask_mouse or identical(mouse, old mouse)

  // A click on a suggested word inks it, and makes no blot.
  claim if move is :whole_word(text) and is_harmless(old page, place(text, old page.quill)) {
    succeeds
      and page.written == old page.written + [place(text, old page.quill)]
      and every print in page.prints {
        page.fate(print) != :blotted or (old page).fate(print) == :blotted
      }
  }

  match move {
    :letter(letter) => page.type_letter(letter)
    :whole_word(text) => {
      page.retype(text)
      page.ink_word()
    }
    :space => page.ink_word()
    :line_break => page.break_line()
    :erase_letter => page.erase_letter()
    :erase_word => page.erase_word()
    :ask_mouse => return mouse.ask(edit page)
  }

  none
}
