// What a page is worth.
import ./delivery
import ./grid { Letter, line_of, lines, squares }
import ./manuscript { Manuscript, carries_on }

pub type Stars = Int where 0 <= it <= 3

// `undelivered` counts the words of a commission's message that are owed or missed.
pub data Tally { points: Int, gilded: Int, blots: Int, undelivered: Int = 0 }

const for_delivery = 20

table worth(letter: Letter) -> Int {
  'j' or 'q' or 'x' or 'z' => 30
  else                     => 10
}

// README.md's rule for a word's points. It doesn't call `worth`, so that it checks that too.
spec fn points_due(page: Manuscript, index: Int) -> Int {
  word = page.written.get(index) else return 0
  capitals = page.prints.filter(print => word.absorbs(print))
  is_new = every earlier in 0..index { page.written[earlier].text != word.text }
  for_capitals = capitals.sum(print => if print.letter is 'j' | 'q' | 'x' | 'z' { 30 } else { 10 })
  extra = if earns_extra(page, index) { 20 } else { 0 }
  for_capitals * capitals.size + extra + if is_new { word.text.size } else { 0 }
}

// The word is its own line's, and hadn't been inked on that line before.
spec fn earns_extra(page: Manuscript, index: Int) -> Bool {
  word = page.written.get(index) else return false
  line = line_of(word.start)
  delivery.word_for(page, line) == word.text and every earlier in 0..index {
    line_of(page.written[earlier].start) != line or page.written[earlier].text != word.text
  }
}

// A word earns a point for each letter, unless it's a repeat. It also earns the worth of the prints
// that it absorbs, multiplied by how many those are, and extra if it delivers its line's word.
pub fn word_points(page: Manuscript, index: Int) -> Int {
  claim result == points_due(page, index)
  claim result >= 0

  word = page.written[index]
  is_repeat = page.written[..index].any(earlier => earlier.text == word.text)
  absorbed = page.prints.filter(print => word.absorbs(print))
  for_letters = if is_repeat { 0 } else { word.text.size }
  extra = if delivery.is_delivery(page, index) { for_delivery } else { 0 }
  for_letters + absorbed.sum(print => worth(print.letter)) * absorbed.size + extra
}

pub fn tally(page: Manuscript) -> Tally {
  claim result.points == range_list(0, page.written.size).sum(index => points_due(page, index))
  claim result.gilded == page.prints.count(print => page.fate(print) == :gilded)
  claim result.blots == page.prints.count(print => page.fate(print) == :blotted)
  claim (result.undelivered == 0) == every line in 0..lines {
    if delivery.word_for(page, line) is some(text) { delivery.is_inked_on(page, line, text) }
  }

  // No print is left out of a finished page's tally, or counted twice.
  claim if page.is_full() { result.gilded + result.blots == page.prints.size }

  var points = 0
  for index in 0..page.written.size { points += word_points(page, index) }
  var undelivered = 0
  for line in 0..lines {
    if delivery.standing(page, line) is some(:owed | :missed) { undelivered += 1 }
  }

  Tally {
    points,
    gilded: page.prints_that_are(:gilded).size,
    blots: page.prints_that_are(:blotted).size,
    undelivered,
  }
}

pub fn Tally.stars(self, goal: Int) -> Stars {
  require goal > 0
  claim (result >= 1) == (@gilded >= goal.ceil_div(2))
  claim (result >= 2) == (@gilded >= goal)
  claim (result == 3) == (@gilded >= goal and @blots == 0 and @undelivered == 0)

  if @gilded >= goal {
    return if @blots == 0 and @undelivered == 0 { 3 } else { 2 }
  }

  if @gilded * 2 >= goal { 1 } else { 0 }
}

// Another capital or delivery never costs a star, and another blot never earns one.
pub proof fn stars_reward_the_better_page(worse: Tally, better: Tally, goal: Int) {
  require goal > 0 and 0 <= worse.gilded <= better.gilded <= squares
  require 0 <= better.blots <= worse.blots and 0 <= better.undelivered <= worse.undelivered

  claim better.stars(goal) >= worse.stars(goal)
}

// A delivered word is paid for exactly once, and one that's owed or missed isn't paid for at all.
pub proof fn delivery_pays_once(page: Manuscript, line: Int) {
  claim (delivery.standing(page, line) == :delivered) == any index in 0..page.written.size {
    line_of(page.written[index].start) == line and earns_extra(page, index)
  }

  claim every later in 0..page.written.size {
    every earlier in 0..later {
      line_of(page.written[earlier].start) != line_of(page.written[later].start)
        or not (earns_extra(page, earlier) and earns_extra(page, later))
    }
  }

  if page.written.find_where(
    word => line_of(word.start) == line and delivery.word_for(page, line) == word.text
  ) is some(first) {
    prove earns_extra(page, first)
  }
}

// What a word has earned stays the same, whatever is written or stamped later.
pub proof fn points_are_final(before: Manuscript, after: Manuscript, index: Int) {
  require carries_on(before, after) and 0 <= index < before.written.size

  claim points_due(after, index) == points_due(before, index)

  // Any new print is past the word, so the word absorbs just the prints that it did.
  (word, added) = (before.written[index], after.prints[before.prints.size..])
  prove after.written[index] == word
  prove after.prints == before.prints + added
  prove added.filter(print => word.absorbs(print)).is_empty()
}
