import ./grid { Print }
import ./helpers { plan_from, press }

test "the cheese lasts for three lines" {
  var mouse = Mouse(), page = Manuscript()
  for line in 0..4 {
    expect page.stamp(
      Print { square: page.quill + 4, letter: 'q' },
      plan_from(page.quill, "the queen"),
    )
    expect mouse.whisper(page).is_empty()
    expect mouse.ask(edit page) == if line < 3 { Answer.whispered } else { Answer.no_cheese }
    expect mouse.whisper(page).is_empty() == (line == 3)
    press(edit page, "the queen/")
  }
}

test "a line that can't be saved costs neither cheese nor typing" {
  var mouse = Mouse(), page = Manuscript()
  expect page.stamp(Print { square: 17, letter: 'x' }, plan_from(0, "the cat is the fox"))
  press(edit page, "the cat is brown a")
  expect mouse.ask(edit page) == :hopeless
  expect mouse.cheeses == 3 and page.typed == "a"
}

test "a hint follows what's typed, and comes back once a wrong letter is erased" {
  var mouse = Mouse(), page = Manuscript()
  expect page.stamp(Print { square: 4, letter: 'a' }, plan_from(0, "zebra"))
  expect mouse.ask(edit page) == :whispered
  press(edit page, "zep")
  expect mouse.whisper(page).is_empty()
  press(edit page, "<b")
  expect mouse.whisper(page)[0].text.starts_with("zebra") and mouse.cheeses == 2
}

test "a word that has moved down isn't told about the line that it left" {
  var mouse = Mouse(), page = Manuscript()
  expect page.stamp(Print { square: 24, letter: 'q' }, plan_from(18, "a big queen"))
  if each(false, true) {
    expect page.stamp(Print { square: 17, letter: 'x' }, plan_from(0, "the cat is the fox"))
  }

  // "badge quilt" would gild the Q, but nothing can reach the X.
  press(edit page, "the cat is brown badg")
  expect mouse.ask(edit page) == :moved_down
  expect mouse.cheeses == 3 and page.typed == "badg"
}

test "a word that has moved down is taken back, if that saves a print that it left behind" {
  var mouse = Mouse(), page = Manuscript()
  expect page.stamp(Print { square: 17, letter: 'x' }, plan_from(0, "the cat is the fox"))
  press(edit page, "the cat is the foxes")
  expect mouse.ask(edit page) == :whispered
  expect page.typed == "" and mouse.whisper(page)[0].start == 15
}
