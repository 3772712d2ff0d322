import ./helpers { commission_after, page_after, plan_from, press }

// There's a Q in the fifth square, an E in the ninth, and an S at the start of the next line.
fn page_with_prints(keys: Str) -> Manuscript {
  var page = Manuscript()
  expect page.stamp(Print { square: 8, letter: 'e' }, plan_from(0, "the quite"))
  expect page.stamp(Print { square: 4, letter: 'q' }, plan_from(0, "the quite"))
  expect page.stamp(Print { square: 18, letter: 's' }, plan_from(18, "so"))
  press(edit page, keys)
  page
}

fn advice_after(keys: Str) -> Text { advice(page_with_prints(keys)) }

test advice_after {
  ""                     => "Type everyday words, and try to reach each paw print with its own letter."
  "th"                   => "Keep going…"
  "thx"                  => "No listed word starts with “thx”."
  "the"                  => "Press Space to ink “the”."
  "then"                 => "Careful: “then” would blot the Q."
  "the "                 => "Type the next word, or press Enter to end the line."
  "the queen"            => "Careful: “queen” would blot the E."
  "the quite"            => "Press Space to ink “quite” and gild the Q and the E."
  "the quite question"   => "Press Space to ink “question”."
  "the quite old strong" => "Press Space to ink “strong” and gild the S."
  "the quite old kitten" => "Careful: “kitten” would blot the S."
  "a/a/a/a/a/a/a/"       => "The page is finished."
}

fn news_of(earlier: Str, keys: Str) -> Text? {
  waiting = page_with_prints(earlier).prints_that_are(:waiting)
  page = page_with_prints(earlier + keys)
  for_passing(page, waiting.filter(print => print.square < page.quill))
}

test news_of {
  "", "the "       => none
  "the ", "quit "  => "Gilded the Q, but blotted the E."
  "the/", "so "    => "Gilded the S. Just as you intended."
  "the ", "quite " => "Gilded the Q and the E in one word, for 2 times their worth!"
  "the ", "/"      => "Blotted the Q and the E. The cat regrets nothing."
}

test "a word that moves down is warned of the print that it leaves behind" {
  var page = Manuscript()
  expect page.stamp(Print { square: 17, letter: 'x' }, plan_from(0, "the cat is the fox"))
  press(edit page, "the cat is the foxes")
  expect advice(page) == "Careful: “foxes” would blot the X."
}

test "a word that can't be finished on the last line isn't encouraged" {
  page = page_after("a/a/a/a/a/a/the cat is the zeb")
  expect advice(page) == "No listed word that starts with “zeb” fits on the page."
}

fn can_be_inked(page: Manuscript, text: Str) -> Bool {
  rest = text.strip_prefix(page.typed) else return false
  var inked = copy page
  press(edit inked, "{rest} ") catch _ { return false }
  true
}

test "the advice is to go on, or to ink the word, exactly when the page would allow that" {
  lines_before = each("", "a/a/a/a/a/", "a/a/a/a/a/a/")
  words_before = each("", "the cat is ", "the cat is a ", "the cat is no ", "the cat is the ")
  typed = each("z", "ze", "zeb", "zoo", "qu", "qz", "umb", "kit")
  page = page_after(lines_before + words_before + typed)
  is_whole = can_be_inked(page, typed)
  has_ending = lexicon.words.any(text => can_be_inked(page, text))
  expect advice(page).starts_with("Press Space") == is_whole
  expect (advice(page) == "Keep going…") == (has_ending and not is_whole)
}

fn refusal_of(keys: Str) -> Text? {
  var page = Manuscript()
  press(edit page, keys) catch refusal { return for_refusal(page, refusal) }
  none
}

test refusal_of {
  "abcdefghijklmnopqr"  => none
  "abcdefghijklmnopqrs" => "There is no room for another letter."
  " "                   => "Type a word first. Only one space goes between words."
  "teh/"                => "“teh” is not in the word list. Backspace takes it back."
  "/"                   => "This is already a new line."
}

fn commission_advice(keys: Str) -> Text { advice(commission_after(keys)) }

test commission_advice {
  "the cat sleep"       => "Careful: “sleep” would leave no room for “never” on line 1."
  "the cat naps"        => "Press Space to ink “naps”."
  "the cat naps never"  => "Press Space to ink “never”."
  "the cat umbre"       => "Keep going…"
  "never cat sleep"     => "Press Space to ink “sleep”."
  "a/the cat sleep"     => "Careful: “sleep” would leave no room for “leave” on line 2."
  // These would move down.
  "the cat naps kitten" => "Careful: “kitten” would leave no room for “never” on line 1."
  "the cat sleep never" => "Careful: “never” would leave no room for “never” on line 1."
}

test "a warning about a blot comes first, then one about room, and then a hint that lacks the word" {
  var page = commission_after("the cat ")
  expect page.stamp(Print { square: 12, letter: 'n' }, plan_from(8, "and never"))
  (keys, hint, expected) = each(
    ("sleep", "", "Careful: “sleep” would blot the N."),
    ("taken", "taken", "Careful: “taken” would leave no room for “never” on line 1."),
    ("take", "taken", "Careful: “take” would blot the N."),
    ("in ", "in an", "The mouse saves the prints, but has left out this line’s word."),
    ("in ", "", "Type the next word, or press Enter to end the line."),
    ("and", "and never", "Press Space to ink “and”."),
  )
  press(edit page, keys)
  expect advice(page, plan_from(8, hint)) == expected
}

test "a change says that there's no room exactly when the word couldn't be inked on its line" {
  inked =
    each("", "the cat a ", "the cat is ", "the kitten ", "wonder kitten ", "wonder kitten so ")
  (typed, line) = (each("", "a", "zzz", "umbrella"), each(0, 1))
  word = each("i", "my", "dear", "happy", "kittens", "birthday")
  var page = commission_after(inked + typed)
  page.reword(line, word)
  remark = for_rewording(page, [], line) else advice(page)

  page.erase_word()
  if line == 1 {
    page.break_line() catch _ { press(edit page, "a/") }
  }

  press(edit page, "{word} ")
  has_room = delivery.standing(page, line) == :delivered
  expect remark.starts_with("There is no room for “{word}” on line {line + 1}") == not has_room
}
