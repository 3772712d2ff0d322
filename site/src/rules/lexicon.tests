test "every word is one to eight small letters" {
  for word in words {
    expect 1 <= word.size <= longest_word
    expect word.bytes.all(letter => letter is 'a'..='z')
  }
}

test "the words are in order, and none is listed twice" {
  for i in 1..words.size { expect words[i - 1] < words[i] }
}

expect words.size > 5000
expect is_listed("a") and is_listed("quill") and is_listed("zoos")
expect not is_listed("") and not is_listed("quil")
expect starting_with("excel") == ["excel", "excelled", "excels"]
expect ["heard", "mistake", "potato", "sick", "tomato"].all(is_listed)
expect starting_with("quil") == ["quill", "quills", "quilt", "quilts"]

test "the commonest words of English are listed" {
  common = """
    the be to of and a in that have i it for not on with he as you do at this but his by from they
    we say her she or an will my one all would there their what so up out if about who get which go
    me when make can like time no just him know take people into year your good some could them see
    other than then now look only come its over think also back after use two how our work first
    well way even new want because any these give day most us is are was were been has had did said
    should very much many more such here where why being does went got too own same each few long
    little old right big high man woman child thing world life hand part place week case point fact
    water help write love food home house girl boy eat sleep sat mat found call try ask need feel
    """
  expect common.words().list().filter(word => not is_listed(word)) == []
}

// There's no dictionary to compare the list with, so these two look at how its words are formed.
test "a word's last consonant is doubled before an ending, unless the stress comes earlier" {
  stressed_earlier = """
    alter answer beckon bother cancel cover differ edit enter even exit fasten favor gallop gather
    happen honor hover limit listen matter murmur mutter offer open order ponder shiver suffer
    travel visit wander wonder
    """
  listed = Set.of(words)
  undoubled = words.filter(
    word => ends_in_short_syllable(word)
      and not listed.has("{word}e")
      and (listed.has("{word}ed") or listed.has("{word}ing"))
  )
  expect undoubled.join(" ") == stressed_earlier.replace("\n", " ")
}

fn ends_in_short_syllable(word: Str) -> Bool {
  [.., onset, vowel, last] = word.bytes else return false
  not "aeiou".bytes.has(onset) and "aeiou".bytes.has(vowel) and "bdglmnprt".bytes.has(last)
}

test "a plural is listed along with its singular" {
  not_plurals = "alas always canvas chaos crisis gas iris jeans oops pants perhaps physics tennis this upstairs was"
  listed = Set.of(words)
  endings = [("s", ""), ("es", ""), ("ies", "y"), ("ves", "f"), ("ves", "fe"), ("zzes", "z")]
  alone = words
    .filter(word => word.ends_with("s") and not word.ends_with("ss") and not word.ends_with("us"))
    .filter(word => not endings.any(((plural, singular)) => {
      word.strip_suffix(plural) is some(stem) and listed.has("{stem}{singular}")
    }))

  expect alone.join(" ") == not_plurals
}
