import ./grid { Word }
import ./manuscript { Manuscript }

// Presses each key in turn, where "/" stands for Enter and "<" for Backspace.
pub fn press(edit page: Manuscript, keys: Str) {
  for key in keys.bytes {
    match key {
      ' ' => page.ink_word()
      '/' => page.break_line()
      '<' => page.erase_letter()
      else => page.type_letter(key)
    }
  }
}

pub fn page_after(keys: Str) -> Manuscript {
  var page = Manuscript()
  press(edit page, keys)
  page
}

// Lays words out a space apart, without regard to the ends of lines.
pub fn plan_from(start: Int, sentence: Str) -> List<Word> {
  var plan = List<Word>(), next = start
  for text in sentence.words() {
    plan.push(Word { start: next, text })
    next += text.size + 1
  }

  plan
}
