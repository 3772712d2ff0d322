import ./desks { Desk }
import ./scribes { Habit, play_carefully }

test "each folio has two commissions, and each has its own message" {
  for folio in Folio.all {
    expect Commission.all.count(offer => offer.folio == folio) == 2
  }

  expect Set.of(Commission.all.map(offer => offer.message().words)).size == 10
  expect Commission.all[0].message().words.join(" ") == "never leave the cream near the cat"
  expect Commission.all[0].folio == :lauds
}

const habits: List<Habit> = [
  :takes_the_first_plan, :picks_short_words, :picks_any_word, :picks_long_words,
  :plans_and_ends_early,
]

fn expect_three_stars(
  offer: Commission,
  seed: Int,
  keys_a_second: Int,
  frames_a_second: Int,
  habit: Habit,
) {
  tally = play_carefully(Desk.offered(offer), seed, keys_a_second, frames_a_second, habit)
  expect tally.gilded >= offer.folio.goal and tally.blots == 0 and tally.undelivered == 0
  expect tally.stars(offer.folio.goal) == 3
}

test "at one, two and eight keys a second, a scribe who plans each line earns three stars on all ten" {
  set_time_limit(300s)
  (offer, keys_a_second, which) = (each(Commission.all), each(1, 2, 8), each(0..habits.size))
  seed = 100 * Int(offer) + 10 * keys_a_second + which
  expect_three_stars(offer, seed, keys_a_second, 60, habits[which])
}

test "so does one at any speed in between, on Matins' two" {
  set_time_limit(300s)
  (offer, keys_a_second, which) =
    (each(Commission.kitten, Commission.sing), each(3..=7), each(0..habits.size))
  expect_three_stars(offer, 10 * keys_a_second + which, keys_a_second, 20, habits[which])
}

// This is the cat's hardest case, since it has the most to do and never hurries.
test "Matins has enough prints for a scribe who ends lines early at two keys a second" {
  set_time_limit(300s)
  expect_three_stars(:kitten, each(1000..1060), 2, 60, :plans_and_ends_early)
}
