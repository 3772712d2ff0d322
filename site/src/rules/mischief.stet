// How the cat chooses where to step.
import random { Rng }
import ./delivery
import ./fair_play
import ./grid { Letter, Print, Word, line_of, squares }
import ./manuscript { Manuscript }
import ./planner

// The cat stays within this many squares of the nearest safe one, where it'll be noticed.
const roaming = 20

// An owed word makes fewer prints fair, so the cat has to think of more to keep up its pace.
const plain_tries = 8
const commission_tries = 40

// A print that the cat means to make, with the words that make it fair.
pub data Step { print: Print, plan: List<Word> }

// Gives none if the print wouldn't be fair.
pub fn step_for(page: Manuscript, print: Print) -> Step? {
  claim if result is some(step) {
    step.print == print and fair_play.is_fair(page, print, step.plan)
  }

  if not fair_play.is_clear(page, print.square) { return none }
  prints = page.prints_that_are(:waiting) + [print]
  line = line_of(print.square)
  plan = try planner.find_plan(page, line, prints, delivery.owed(page, line))
  if fair_play.is_rescue(page, print, plan) { Step { print, plan } } else { none }
}

// Tries a few prints at random, and gives the first that's fair.
pub fn choose_step(page: Manuscript, letters: Str, edit rng: Rng) -> Step? {
  claim if result is some(step) {
    letters.bytes.has(step.print.letter) and fair_play.is_fair(page, step.print, step.plan)
  }

  nearest = fair_play.first_safe_square(page)
  if nearest >= squares { return none }
  tries = if page.message is none { plain_tries } else { commission_tries }
  for _ in 0..tries {
    square = nearest + rng.below(min(roaming, squares - nearest))
    letter: Letter = letters[rng.below(letters.size)]
    if step_for(page, Print { square, letter }) is some(step) { return step }
  }

  none
}
