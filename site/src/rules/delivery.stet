// How a page stands with its message. All of this is read off the writing, so it can't get out of
// step with it.
import ./grid { Word, column_of, columns, line_of, start_of_next_line }
import ./manuscript { Manuscript, carries_on }

pub type Standing = owed | delivered | missed

// The message's word for this line. A plain folio has none.
pub fn word_for(page: Manuscript, line: Int) -> Text? {
  claim (result is none) == (page.message is none or not 0 <= line < 7)
  claim if result is some(text) and page.message is some(message) { text == message.words[line] }

  message = try page.message
  try message.words.get(line)
}

pub spec fn is_inked_on(page: Manuscript, line: Int, text: Str) -> Bool {
  any word in page.written {
    word.text == text and line * columns <= word.start < (line + 1) * columns
  }
}

pub fn standing(page: Manuscript, line: Int) -> Standing? {
  claim (result is none) == (word_for(page, line) is none)
  claim if word_for(page, line) is some(text) {
    has_left = page.quill >= (line + 1) * columns
    (result == :delivered) == is_inked_on(page, line, text)
      and (result == :missed) == (has_left and not is_inked_on(page, line, text))
  }

  text = try word_for(page, line)
  if page.written.any(word => line_of(word.start) == line and word.text == text) {
    return :delivered
  }

  if line_of(page.quill) > line { :missed } else { :owed }
}

// The line's word, for as long as it's owed.
pub fn owed(page: Manuscript, line: Int) -> Text? {
  claim result is none or result == word_for(page, line)
  claim if word_for(page, line) is some(text) {
    (result is none) == (is_inked_on(page, line, text) or page.quill >= (line + 1) * columns)
  }

  if standing(page, line) == :owed { word_for(page, line) } else { none }
}

// The word that's owed on the quill's line, if inking the one being typed would leave it no room.
pub fn crowded_out(page: Manuscript) -> Text? {
  // There's room if it's the word being typed and fits, or if both fit with a space between them.
  spec due = owed(page, line_of(page.quill))
  spec free = columns - column_of(page.quill)
  claim result is none or result == due
  claim if due is some(word) and word != "" and page.typed != "" {
    (result is none)
      == ((page.typed == word and word.size <= free) or page.typed.size + 1 + word.size <= free)
  }

  text = try owed(page, line_of(page.quill))
  if leaves_room(page, page.draft(), text) { none } else { text }
}

// The word that's owed on the quill's line, for as long as it would fit there.
pub fn owed_with_room(page: Manuscript) -> Text? {
  text = try owed(page, line_of(page.quill))
  if column_of(page.quill) + text.size <= columns { text } else { none }
}

// Whether `due` would be on the quill's line, or still fit there, once `next` was inked.
pub fn leaves_room(page: Manuscript, next: Word, due: Str) -> Bool {
  end = if next.text == due { next.end() } else { next.end() + 1 + due.size }
  end <= start_of_next_line(page.quill)
}

// Whether this one of the inked words is the one that delivered its line's.
pub fn is_delivery(page: Manuscript, index: Int) -> Bool {
  word = page.written[index]
  line = line_of(word.start)
  word_for(page, line) == word.text
    and not page.written[..index].any(
      other => line_of(other.start) == line and other.text == word.text
    )
}

// Once a word is delivered or missed, nothing that the player or the cat does changes that.
pub proof fn standing_is_final(before: Manuscript, after: Manuscript, line: Int) {
  require carries_on(before, after)

  claim standing(before, line) == :owed or standing(after, line) == standing(before, line)
}
