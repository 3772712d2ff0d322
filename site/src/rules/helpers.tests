import ./manuscript { Manuscript }

// Presses each key in turn, where "/" stands for Enter and "<" for Backspace.
pub fn press(edit page: Manuscript, keys: Str) {
  for key in keys.bytes {
    match key {
      ' ' => page.ink_word()
      '/' => page.break_line()
      '<' => page.erase_letter()
      else => page.type_letter(key)
    }
  }
}

pub fn page_after(keys: Str) -> Manuscript {
  var page = Manuscript()
  press(edit page, keys)
  page
}
