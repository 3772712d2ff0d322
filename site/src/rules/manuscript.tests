import ./helpers { page_after }

fn starts(keys: Str) -> List<Int> { page_after(keys).written.map(word => word.start) }

test "each letter and each space takes one square" {
  expect starts("the cat is a scribe ") == [0, 4, 8, 11, 18]
  expect page_after("the cat ").quill == 8
}

test "a word that fills its line needs no space" {
  expect starts("the cat is a queen of ") == [0, 4, 8, 11, 13, 18]
}

test "a word moves to the next line as it outgrows this one, and back as it's erased" {
  expect page_after("the cat is a queen").draft().start == 13
  expect page_after("the cat is a queens").draft().start == 18
  expect page_after("the cat is a queens<").draft().start == 13
}

test "a line break inks the word, and never skips a whole line" {
  expect starts("the cat/sat /on ") == [0, 4, 18, 36]
  expect page_after("the cat is a queen/").quill == 18
  expect page_after("the//") fails Refusal.empty_line
}

test "only listed words are inked" {
  expect page_after("teh ") fails Refusal.unlisted
  expect page_after("teh/") fails Refusal.unlisted
  expect page_after("the  ") fails Refusal.no_word
}

test "an inked word can't be erased" { expect page_after("the c<<<") == page_after("the ") }

test "nothing runs off the last line" {
  expect page_after("a/a/a/a/a/a/the cat is a queens") fails Refusal.no_room
  expect page_after("a/a/a/a/a/a/the cat is a queen ").is_full()
  expect page_after("a/a/a/a/a/a/a/a") fails Refusal.no_room
}
