// The built-in words, which are all that the scribe may write.

pub const longest_word = 8

const source: Str = embed "words.txt"

// These are in lower case, and in alphabetical order.
pub const words: List<Text> = split_words(source)

fn split_words(text: Str) -> List<Text> {
  var found = List<Text>()
  for word in text.words() { found.push(word) }
  found
}

pub fn is_listed(word: Str) -> Bool {
  claim result == any listed in words { listed == word }

  words.has(word)
}

pub fn starting_with(prefix: Str) -> List<Text> {
  claim every word in result { is_listed(word) and word.starts_with(prefix) }

  words.filter(word => word.starts_with(prefix))
}
