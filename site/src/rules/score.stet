// What a page is worth.
import ./grid { Letter }
import ./manuscript { Manuscript }

pub type Stars = Int where 0 <= it <= 3

pub data Tally { points: Int, gilded: Int, blots: Int }

table worth(letter: Letter) -> Int {
  'j' or 'q' or 'x' or 'z' => 30
  else                     => 10
}

// A word earns a point for each letter, unless it's a repeat. It also earns the worth of the prints
// that it absorbs, multiplied by how many those are.
pub fn word_points(page: Manuscript, index: Int) -> Int {
  word = page.written[index]
  is_repeat = page.written[..index].any(earlier => earlier.text == word.text)
  absorbed = page.prints.filter(print => word.absorbs(print))
  for_letters = if is_repeat { 0 } else { word.text.size }
  for_letters + absorbed.sum(print => worth(print.letter)) * absorbed.size
}

pub fn tally(page: Manuscript) -> Tally {
  var points = 0
  for index in 0..page.written.size { points += word_points(page, index) }
  Tally {
    points,
    gilded: page.prints_that_are(:gilded).size,
    blots: page.prints_that_are(:blotted).size,
  }
}

pub fn Tally.stars(self, goal: Int) -> Stars {
  if @gilded >= goal {
    return if @blots == 0 { 3 } else { 2 }
  }

  if @gilded * 2 >= goal { 1 } else { 0 }
}
