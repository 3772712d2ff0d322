import ./helpers { commission_after, page_after, plan_from, press }

fn texts(page: Manuscript) -> List<Text> {
  shelves(page).flat_map(shelf => shelf.words.map(word => word.text))
}

fn page_with_t(keys: Str) -> Manuscript {
  var page = Manuscript()
  expect page.stamp(Print { square: 4, letter: 't' }, plan_from(0, "quilt"))
  press(edit page, keys)
  page
}

expect texts(page_after("quil")) == ["quill", "quilt", "quills", "quilts"]
expect texts(page_with_t("quil")) == ["quilt", "quilts"]
expect texts(page_after("the cat is a quil")) == ["quill", "quilt"]
expect texts(page_after("qz")).is_empty()
expect texts(page_after("a/a/a/a/a/a/a/")).is_empty()

test "before a letter is typed, the words stop short of the next print" {
  expect shelves(page_with_t("")).map(shelf => shelf.length) == [1, 2, 3]
}

test "a long shelf shows a few different words, and counts them all" {
  shelf = shelves(page_after("ja"))[0]
  expect shelf.total == 5
    and shelf.words.map(word => word.text) == ["jab", "jam", "jar", "jaw", "jay"]
  longest = shelves(Manuscript())[7]
  expect longest.total > 300 and Set.of(longest.words).size == 3
}

// A slow model, which inks the word on a copy of the page and looks at what came of it.
fn would_be_offered(page: Manuscript, text: Str) -> Bool {
  if not text.starts_with(page.typed) { return false }
  var inked = copy page
  inked.retype(text) catch _ { return false }
  inked.ink_word()
  gives_away = page.typed == "" and inked.prints_that_are(:gilded) != page.prints_that_are(:gilded)
  inked.written.last()?.start == page.draft().start
    and inked.prints_that_are(:blotted) == page.prints_that_are(:blotted)
    and not gives_away
}

test "the shelves count every word that could be inked without a blot" {
  keys = each("", "s", "the dog ", "the tea is a f", "the tea is a ", "the tea is a strong")
  var page = page_with_t("")
  expect page.stamp(Print { square: 18, letter: 's' }, plan_from(18, "so"))
  press(edit page, keys)
  expected = lexicon.words.filter(text => would_be_offered(page, text))
  expect not expected.is_empty() and shelves(page).sum(shelf => shelf.total) == expected.size
  for shelf in shelves(page) {
    expect shelf.total == expected.count(text => text.size == shelf.length)
  }
}

fn lengths_after(keys: Str) -> Text {
  shelves(commission_after(keys)).map(shelf => "{shelf.length}").join("")
}

// The first line owes "never".
test lengths_after {
  ""               => "12345678"
  "the cat "       => "12345"
  "the cat birth"  => ""
  "the cat naps "  => "5"
  "the cat sleep " => "1234"
  "never a "       => "12345678"
}

expect shelves(commission_after("the cat "))[4].total == 1
expect texts(commission_after("the cat nev")) == ["never"]
expect texts(commission_after("the cat naps ")) == ["never"]

fn emptied_after(keys: Str) -> Text? { emptied_by(commission_after(keys)) }

test emptied_after {
  "the cat birth"       => "never"
  "the cat naps kitten" => "never"
  "the cat nev"         => none
  "the cat qz"          => none
  "the cat sleep birth" => none
  "never a birth"       => none
}

// A slow model, which tries inking the owed word to see if it has room.
fn can_deliver(page: Manuscript, line: Int) -> Bool {
  owed = delivery.owed(page, line) else return delivery.standing(page, line) == :delivered
  var inked = copy page
  inked.retype(owed) catch _ { return false }
  inked.ink_word()
  delivery.standing(inked, line) == :delivered
}

fn would_cost_the_word(page: Manuscript, text: Str) -> Bool {
  var inked = copy page
  inked.retype(text)
  inked.ink_word()
  can_deliver(page, page.quill / 18) and not can_deliver(inked, page.quill / 18)
}

test "on a commission, they leave out just the words that would cost the owed one" {
  set_time_limit(120s)
  earlier = each("", "a/a/a/a/a/a/")
  inked = each("the cat ", "the cat is ", "the cat naps ", "the cat sleep ", "never cat ")
  page = commission_after(earlier + inked + each("", "n", "ca", "kitt"))
  harmless = lexicon.starting_with(page.typed).filter(text => would_be_offered(page, text))
  expected = harmless.filter(text => not would_cost_the_word(page, text))
  expect shelves(page).sum(shelf => shelf.total) == expected.size
  expect texts(page).all(text => expected.has(text))
  expect (emptied_by(page) is not none) == (expected.is_empty() and not harmless.is_empty())
}
