import ./grid { Print }
import ./helpers { commission_after, plan_from, press }
import ./score

test "the cheese lasts for three lines" {
  var mouse = Mouse(), page = Manuscript()
  for line in 0..4 {
    expect page.stamp(
      Print { square: page.quill + 4, letter: 'q' },
      plan_from(page.quill, "the queen"),
    )
    expect mouse.whisper(page).is_empty()
    expect mouse.ask(edit page) == if line < 3 { Answer.whispered } else { Answer.no_cheese }
    expect mouse.whisper(page).is_empty() == (line == 3)
    press(edit page, "the queen/")
  }
}

test "a line that can't be saved costs neither cheese nor typing" {
  var mouse = Mouse(), page = Manuscript()
  expect page.stamp(Print { square: 17, letter: 'x' }, plan_from(0, "the cat is the fox"))
  press(edit page, "the cat is brown a")
  expect mouse.ask(edit page) == :hopeless
  expect mouse.cheeses == 3 and page.typed == "a"
}

test "a hint follows what's typed, and comes back once a wrong letter is erased" {
  var mouse = Mouse(), page = Manuscript()
  expect page.stamp(Print { square: 4, letter: 'a' }, plan_from(0, "zebra"))
  expect mouse.ask(edit page) == :whispered
  press(edit page, "zep")
  expect mouse.whisper(page).is_empty()
  press(edit page, "<b")
  expect mouse.whisper(page)[0].text.starts_with("zebra") and mouse.cheeses == 2
}

test "a word that has moved down isn't told about the line that it left" {
  var mouse = Mouse(), page = Manuscript()
  expect page.stamp(Print { square: 24, letter: 'q' }, plan_from(18, "a big queen"))
  if each(false, true) {
    expect page.stamp(Print { square: 17, letter: 'x' }, plan_from(0, "the cat is the fox"))
  }

  // "badge quilt" would gild the Q, but nothing can reach the X.
  press(edit page, "the cat is brown badg")
  expect mouse.ask(edit page) == :moved_down
  expect mouse.cheeses == 3 and page.typed == "badg"
}

test "a word that has moved down is taken back, if that saves a print that it left behind" {
  var mouse = Mouse(), page = Manuscript()
  expect page.stamp(Print { square: 17, letter: 'x' }, plan_from(0, "the cat is the fox"))
  press(edit page, "the cat is the foxes")
  expect mouse.ask(edit page) == :whispered
  expect page.typed == "" and mouse.whisper(page)[0].start == 15
}

// The first commission, with "the cat" inked, an N in square 13, and a hint that's paid for.
fn hinted_commission() -> (Manuscript, Mouse) {
  var mouse = Mouse(), page = commission_after("the cat ")
  expect page.stamp(Print { square: 12, letter: 'n' }, plan_from(8, "and never"))
  expect mouse.ask(edit page) == :whispered and mouse.cheeses == 2
  (page, mouse)
}

test "a hint includes the owed word" {
  var (page, mouse) = hinted_commission()
  expect mouse.whisper(page).last() == Word { start: 12, text: "never" }
  press(edit page, "and never ")
  expect page.fate(page.prints[0]) == :gilded and score.word_points(page, 3) == 35
  expect mouse.whisper(page).is_empty()
}

test "a hint leaves out a word that would cost a blot, and the mouse says so for free" {
  var (page, mouse) = hinted_commission()
  press(edit page, "in ")
  expect mouse.ask(edit page) == :left_out and mouse.cheeses == 2
  [word] = mouse.whisper(page) else panic("one word gilds the N")
  expect word.absorbs(page.prints[0]) and word.text != "never"
  press(edit page, "never ")
  expect page.fate(page.prints[0]) == :blotted and score.word_points(page, 3) == 25
}

test "a first hint that leaves out the word still costs a piece of cheese" {
  var page = hinted_commission().0, mouse = Mouse()
  press(edit page, "in ")
  expect mouse.ask(edit page) == :left_out and mouse.cheeses == 2
}

test "a hint stays until the word and the prints are both done, in either order" {
  var mouse = Mouse(), page = commission_after("")
  (square, plan, first, second) =
    each((4, "the queen never", "the queen ", "never"), (6, "never queen", "never ", "q"))
  expect page.stamp(Print { square, letter: 'q' }, plan_from(0, plan))
  expect mouse.ask(edit page) == :whispered
  press(edit page, first)
  [word] = mouse.whisper(page) else panic("one word is left")
  expect word.text.starts_with(second)
  press(edit page, "{word.text} ")
  expect mouse.whisper(page).is_empty()
}

test "an owed word alone doesn't get a hint" {
  var mouse = Mouse(), page = commission_after("the ca")
  expect mouse.ask(edit page) == :no_prints
  expect mouse.cheeses == 3 and page.typed == "ca" and mouse.whisper(page).is_empty()
}
