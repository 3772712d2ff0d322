// What a commissioned page has to say.
import ./grid { lines }
import ./lexicon

// One listed word for each line of the page.
pub type Message { pub readonly words: List<Text> }
  claim @words.size == lines and every word in @words { lexicon.is_listed(word) }

// Why some words don't make a message, or one word of it.
pub type Flaw = miscounted(Int) | not_one_word(Int) | unlisted(Text)

pub fn Message.new(words: [Text]) -> Message {
  claim succeeds == (words.size == 7 and every word in words { lexicon.is_listed(word) })
  claim if succeeds { result.words == words }

  if words.size != lines { fail Flaw.miscounted(words.size) }
  if words.first_where(word => not lexicon.is_listed(word)) is some(word) {
    fail Flaw.unlisted(word)
  }

  Message { words }
}

pub fn Message.parse(text: Str) -> Message { Message(words_in(text)) }

pub fn Message.with_word(self, line: Int, word: Str) -> Message {
  proved require lexicon.is_listed(word)

  var words = copy @words
  words[line] = word
  Message { words }
}

// Reads a word that's to replace one of a message's.
pub fn parse_word(text: Str) -> Text {
  claim if succeeds { lexicon.is_listed(result) }

  words = words_in(text)
  [word] = words else fail Flaw.not_one_word(words.size)
  if not lexicon.is_listed(word) { fail Flaw.unlisted(word) }
  word
}

// Reads words as someone would type them. Marks that stand alone aren't a word.
fn words_in(text: Str) -> List<Text> {
  var words = List<Text>()
  for typed in text.lower_ascii().words() {
    last = typed.bytes.find_last_where(byte => not ".,;:!?".bytes.has(byte)) else continue
    words.push(typed.first_bytes(last + 1))
  }

  words
}

pub fn Flaw.remark(self) -> Text {
  match self {
    :miscounted(count) =>
      "That has {count.with_noun("word", "words")}, and a message needs {lines}."
    :not_one_word(count) => "That has {count.with_noun("word", "words")}, and a line owes just one."
    :unlisted(word) => "“{word}” is not in the word list."
  }
}
