import ./helpers { page_after, plan_from, press }

const q = Print { square: 6, letter: 'q' }

fn page_with_q(keys: Str) -> Manuscript {
  var page = Manuscript()
  expect page.stamp(q, plan_from(0, "i am square"))
  press(edit page, keys)
  page
}

test "a print waits until the quill has passed it" {
  expect page_with_q("a big queen").fate(q) == :waiting
  expect page_with_q("a big queen ").fate(q) == :gilded
}

test "a wrong letter, a space and a line break each leave a blot" {
  expect page_with_q("a big king ").fate(q) == :blotted
  expect page_with_q("kitten ").fate(q) == :blotted
  expect page_with_q("a/").fate(q) == :blotted
}

test "a print is refused unless its plan could be written, and absorbs it" {
  var page = Manuscript()
  expect not page.stamp(q, [])
  expect not page.stamp(q, plan_from(0, "a big king"))
  expect not page.stamp(q, plan_from(0, "a big qat"))
  expect not page.stamp(q, plan_from(6, "queen"))
  expect not page.stamp(q, plan_from(0, "a") + plan_from(6, "queen"))
  expect not page.stamp(q, plan_from(0, "a big queen sleeping"))
  expect page.stamp(q, plan_from(0, "a big queen sleeps"))
}

test "a print is refused if its plan gives up another on the line" {
  var page = page_with_q("")
  k = Print { square: 10, letter: 'k' }
  expect not page.stamp(k, plan_from(0, "a big black"))
  expect page.stamp(k, plan_from(0, "a big quack"))
}

test "a line with a blot gets no more prints, but the next line does" {
  var page = page_with_q("kitten ")
  expect not page.stamp(Print { square: 11, letter: 'c' }, plan_from(7, "the cat"))
  expect page.stamp(Print { square: 22, letter: 'c' }, plan_from(18, "the cat"))
}

test "a plan has to keep the letters that are typed" {
  var page = page_after("z")
  print = Print { square: 12, letter: 'c' }
  expect not page.stamp(print, plan_from(0, "the big old cat"))
  expect page.stamp(print, plan_from(0, "zip the old cat"))
}

test "a plan for the next line has to keep a word that can only end there" {
  // "umbrella" will move down, and no word starts with X.
  var page = page_after("the cat is a umbr")
  expect not page.stamp(Print { square: 27, letter: 'x' }, plan_from(18, "the big ox"))
  expect page.stamp(Print { square: 27, letter: 'c' }, plan_from(18, "umbrella cat"))
}

test "but not a word that can end where it is, or that has no ending" {
  var page = page_after(each("the cat is a kitt", "the cat is a qz"))
  expect page.stamp(Print { square: 27, letter: 'x' }, plan_from(18, "the big ox"))
}

test "the cat keeps off every square that the word being typed could need" {
  expect first_safe_square(page_after("a ")) == 5

  // The longest ending is "question", which takes squares 2 to 9, and then a space.
  expect first_safe_square(page_after("a qu")) == 11

  // Here "question" would move to the second line.
  expect first_safe_square(page_after("the cat is a qu")) == 27
}

test "a square that's taken, or off the page, isn't clear" {
  page = page_with_q("")
  expect is_clear(page, 5) and not is_clear(page, 6)
  expect is_clear(page, 125) and not is_clear(page, 126)
}
