test "every word is one to eight small letters" {
  for word in words {
    expect 1 <= word.size <= longest_word
    expect word.bytes.all(letter => letter is 'a'..='z')
  }
}

test "the words are in order, and none is listed twice" {
  for i in 1..words.size { expect words[i - 1] < words[i] }
}

expect words.size > 5000
expect is_listed("a") and is_listed("quill") and is_listed("zoos")
expect not is_listed("") and not is_listed("quil")
expect starting_with("quil") == ["quill", "quills", "quilt", "quilts"]
