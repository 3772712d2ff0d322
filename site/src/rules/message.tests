fn reading_of(text: Str) -> Text {
  message = Message.parse(text) catch flaw { return flaw.remark() }
  message.words.join("|")
}

test reading_of {
  "  Happy birthday, my dear old FURRY friend! " => "happy|birthday|my|dear|old|furry|friend"
  "a. a, a; a: a! a? a...?!"             => "a|a|a|a|a|a|a"
  "so   , the cat is on the mat !"       => "so|the|cat|is|on|the|mat"
  ""                                     => "That has 0 words, and a message needs 7."
  "happy,birthday"                       => "That has 1 word, and a message needs 7."
  "happy birthday"                       => "That has 2 words, and a message needs 7."
  "a a a a a a a zzz"                    => "That has 8 words, and a message needs 7."
  "happy birthday my zzz old qqq friend" => "“zzz” is not in the word list."
  "a a a a a a !a"                       => "“!a” is not in the word list."
  "a a a a a a cat's"                    => "“cat's” is not in the word list."
  "a a a a a a café."                    => "“café” is not in the word list."
}

test "whatever is typed gives seven listed words, or is refused" (text: Text) {
  message = Message.parse("a a a a a a {text}") catch _ { return }
  expect message.words.size == 7 and message.words.all(word => lexicon.words.has(word))
}

fn word_in(text: Str) -> Text {
  parse_word(text) catch flaw { flaw.remark() }
}

test word_in {
  " GOOD! "  => "good"
  "? cat , " => "cat"
  "zzz"      => "“zzz” is not in the word list."
  "!cat"     => "“!cat” is not in the word list."
  "very old" => "That has 2 words, and a line owes just one."
  "zzz qqq"  => "That has 2 words, and a line owes just one."
  ""         => "That has 0 words, and a line owes just one."
  " ?! "     => "That has 0 words, and a line owes just one."
}

test "one word is read just as a message's last would be" (before: Text, after: Text) {
  text = before + each("", "Cat", " cat ") + after
  in_message: Text? = Message.parse("a a a a a a {text}").words.last() catch _ { none }
  alone: Text? = some(parse_word(text)) catch _ { none }
  expect alone == in_message
}
