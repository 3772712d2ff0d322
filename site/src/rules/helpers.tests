import ./grid { Word }
import ./manuscript { Manuscript }
import ./message { Message }
import ./planner

// Presses each key in turn, where "/" stands for Enter and "<" for Backspace.
pub fn press(edit page: Manuscript, keys: Str) {
  for key in keys.bytes {
    match key {
      ' ' => page.ink_word()
      '/' => page.break_line()
      '<' => page.erase_letter()
      else => page.type_letter(key)
    }
  }
}

pub fn page_after(keys: Str) -> Manuscript {
  var page = Manuscript()
  press(edit page, keys)
  page
}

pub fn commission_after(keys: Str, text: Str = "never leave the cream near the cat") -> Manuscript {
  var page = Manuscript(message: Message.parse(text))
  press(edit page, keys)
  page
}

// Lays words out a space apart, without regard to the ends of lines.
pub fn plan_from(start: Int, sentence: Str) -> List<Word> {
  var plan = List<Word>(), next = start
  for text in sentence.words() {
    plan.push(Word { start: next, text })
    next += text.size + 1
  }

  plan
}

// Plays one key as a scribe who plans each line ahead would.
pub fn press_a_good_key(edit page: Manuscript) {
  plan = planner.plan_keeping_typed(page) else panic("the cat left a line that can't be saved")
  word = plan.first()?.text else "a"
  if page.typed == word { page.ink_word() } else { page.type_letter(word[page.typed.size]) }
}
