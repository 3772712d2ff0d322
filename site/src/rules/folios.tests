// The finished page says to gild `goal / 2` prints for one star.
test "each goal can be halved, and the cat has small letters to stamp" {
  for folio in Folio.all {
    expect folio.goal > 0 and folio.goal % 2 == 0
    expect folio.letters != "" and folio.letters.bytes.all(letter => letter is 'a'..='z')
  }
}

expect Folio.all.map(folio => folio.next()) == [:terce, :nones, :vespers, :matins, none]
