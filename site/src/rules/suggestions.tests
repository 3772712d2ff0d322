import ./helpers { page_after, plan_from, press }

fn texts(page: Manuscript) -> List<Text> {
  shelves(page).flat_map(shelf => shelf.words.map(word => word.text))
}

fn page_with_t(keys: Str) -> Manuscript {
  var page = Manuscript()
  expect page.stamp(Print { square: 4, letter: 't' }, plan_from(0, "quilt"))
  press(edit page, keys)
  page
}

expect texts(page_after("quil")) == ["quill", "quilt", "quills", "quilts"]
expect texts(page_with_t("quil")) == ["quilt", "quilts"]
expect texts(page_after("the cat is a quil")) == ["quill", "quilt"]
expect texts(page_after("qz")).is_empty()
expect texts(page_after("a/a/a/a/a/a/a/")).is_empty()

test "before a letter is typed, the words stop short of the next print" {
  expect shelves(page_with_t("")).map(shelf => shelf.length) == [1, 2, 3]
}

test "a long shelf shows a few different words, and counts them all" {
  shelf = shelves(page_after("ja"))[0]
  expect shelf.total == 5
    and shelf.words.map(word => word.text) == ["jab", "jam", "jar", "jaw", "jay"]
  longest = shelves(Manuscript())[7]
  expect longest.total > 300 and Set.of(longest.words).size == 3
}

// A slow model, which inks the word on a copy of the page and looks at what came of it.
fn would_be_offered(page: Manuscript, text: Str) -> Bool {
  if not text.starts_with(page.typed) { return false }
  var inked = copy page
  inked.retype(text) catch _ { return false }
  inked.ink_word()
  gives_away = page.typed == "" and inked.prints_that_are(:gilded) != page.prints_that_are(:gilded)
  inked.written.last()?.start == page.draft().start
    and inked.prints_that_are(:blotted) == page.prints_that_are(:blotted)
    and not gives_away
}

test "the shelves count every word that could be inked without a blot" {
  keys = each("", "s", "the dog ", "the tea is a f", "the tea is a ", "the tea is a strong")
  var page = page_with_t("")
  expect page.stamp(Print { square: 18, letter: 's' }, plan_from(18, "so"))
  press(edit page, keys)
  expected = lexicon.words.filter(text => would_be_offered(page, text))
  expect not expected.is_empty() and shelves(page).sum(shelf => shelf.total) == expected.size
  for shelf in shelves(page) {
    expect shelf.total == expected.count(text => text.size == shelf.length)
  }
}
