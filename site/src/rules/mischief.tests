import ./folios { Folio }
import ./helpers { commission_after, page_after, plan_from, press_a_good_key }

// The cat gets a try before every letter, which is far more often than it does in the game.
test "a scribe who plans ahead never has to blot" {
  seed = each(0..12)
  set_time_limit(120s)
  var page = Manuscript(), rng = random.new(seed)
  while not page.is_full() {
    if choose_step(page, Folio.matins.letters, edit rng) is some(step) {
      expect page.stamp(step.print, step.plan)
    }

    press_a_good_key(edit page)
  }

  expect page.prints.size >= 25
  expect page.prints_that_are(:gilded).size == page.prints.size
}

fn letters_allowed(page: Manuscript, square: Int) -> Text {
  var allowed = ""
  for letter in "abcdefghijklmnopqrstuvwxyz".bytes {
    if step_for(page, Print { square, letter }) is not none { allowed.push(letter) }
  }

  allowed
}

test "while a word is owed, the cat only steps where the line can still have it" {
  // "never" can start in square 9, 11, 12 or 13. In square 14, it has a space before it.
  expect letters_allowed(commission_after("the cat "), 12) == "enrv"
  expect letters_allowed(page_after("the cat "), 12).has('s')
}

test "a plan that leaves out the owed word is refused" {
  var page = commission_after("the cat ")
  print = Print { square: 12, letter: 'n' }
  expect not page.stamp(print, plan_from(8, "and not"))
  expect page.stamp(print, plan_from(8, "and never"))
}

test "a line is left alone while its word is impossible, whether by what's inked or what's typed" {
  page = commission_after(each("the cat sleep ", "the cat umb"))
  for square in 0..18 { expect letters_allowed(page, square) == "" }
  expect letters_allowed(page_after("the cat sleep "), 17) != ""
  expect letters_allowed(commission_after("the cat umb<<<"), 17).has('r')
}

test "once its word is delivered, a line is like any other" {
  square = each(9, 17)
  expect letters_allowed(commission_after("never "), square)
    == letters_allowed(page_after("never "), square)
}

test "a word that has to move down leaves room for the next line's" {
  // After "umbrella", "leave" starts in square 10, 12, 13 or 14, so it has to cover square 14.
  expect letters_allowed(commission_after("never is a cat umbr"), 31) == "ael"
}
