// What a commissioned page has to say.
import ./grid { lines }
import ./lexicon

// One listed word for each line of the page.
pub type Message { pub readonly words: List<Text> }
  claim @words.size == lines and every word in @words { lexicon.is_listed(word) }

// Why some words don't make a message.
pub type Flaw = miscounted(Int) | unlisted(Text)

pub fn Message.new(words: [Text]) -> Message {
  claim succeeds == (words.size == 7 and every word in words { lexicon.is_listed(word) })
  claim if succeeds { result.words == words }

  if words.size != lines { fail Flaw.miscounted(words.size) }
  if words.first_where(word => not lexicon.is_listed(word)) is some(word) {
    fail Flaw.unlisted(word)
  }

  Message { words }
}

// Reads a message as someone would type it. Marks that stand alone aren't a word.
pub fn Message.parse(text: Str) -> Message {
  var words = List<Text>()
  for typed in text.lower_ascii().words() {
    last = typed.bytes.find_last_where(byte => not ".,;:!?".bytes.has(byte)) else continue
    words.push(typed.first_bytes(last + 1))
  }

  Message(words)
}

pub fn Flaw.remark(self) -> Text {
  match self {
    :miscounted(count) =>
      "That has {count.with_noun("word", "words")}, and a message needs {lines}."
    :unlisted(word) => "“{word}” is not in the word list."
  }
}
