import ./folios { Folio }
import ./helpers { press_a_good_key }

// The cat gets a try before every letter, which is far more often than it does in the game.
test "a scribe who plans ahead never has to blot" {
  seed = each(0..12)
  set_time_limit(120s)
  var page = Manuscript(), rng = random.new(seed)
  while not page.is_full() {
    if choose_step(page, Folio.matins.letters, edit rng) is some(step) {
      expect page.stamp(step.print, step.plan)
    }

    press_a_good_key(edit page)
  }

  expect page.prints.size >= 25
  expect page.prints_that_are(:gilded).size == page.prints.size
}
