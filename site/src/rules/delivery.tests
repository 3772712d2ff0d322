import ./helpers { commission_after, page_after }

fn standings_after(keys: Str) -> Text {
  page = commission_after(keys)
  List.filled_by(7, line => standing(page, line)?.name else "none").join(" ")
}

test standings_after {
  "never"                             => "owed owed owed owed owed owed owed"
  "cats never "                       => "delivered owed owed owed owed owed owed"
  "cats never never leave "           => "delivered delivered owed owed owed owed owed"
  "cats never never leave /cat/"      => "delivered delivered missed owed owed owed owed"
  "leave/never/the/a/near/then/cats " => "missed missed delivered missed delivered missed owed"
  "the cat naps never "               => "delivered owed owed owed owed owed owed"
  // A word that has moved down can still be taken back, so the quill hasn't left.
  "the cat sleep never"               => "owed owed owed owed owed owed owed"
  "the cat sleep never "              => "missed owed owed owed owed owed owed"
}

test "only the first of a line's own word delivers it" {
  page = commission_after("cats never never leave never/the the/a/a/the cat/cats cat ")
  for index, word in page.written {
    expect is_delivery(page, index) == [5, 18, 36, 90, 113].has(word.start)
  }
}

test "a plain folio owes nothing" {
  page = page_after("never/")
  expect standing(page, each(0..7)) is none and not is_delivery(page, 0)
}
