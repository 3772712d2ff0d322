import random { Rng }
import ./cat { Cat }
import ./delivery
import ./grid { column_of, line_of, place }
import ./lexicon
import ./manuscript { Manuscript }
import ./planner
import ./score { Tally }

test "each folio has two commissions, and each has its own message" {
  for folio in Folio.all {
    expect Commission.all.count(offer => offer.folio == folio) == 2
  }

  expect Set.of(Commission.all.map(offer => offer.message().words)).size == 10
  expect Commission.all[0].message().words.join(" ") == "never leave the cream near the cat"
  expect Commission.all[0].folio == :lauds
}

// What a scribe who plans each line does with the room that the prints and the word leave.
type Habit = delivers_first | delivers_last | picks_any_word | picks_long_words | ends_lines_early

fn plan_for(page: Manuscript) -> List<grid.Word>? {
  planner.plan_keeping_typed(page, delivery.owed(page, line_of(page.quill)))
}

// Whether the word would blot nothing and miss nothing, and leave a line that can be finished.
fn is_sound(page: Manuscript, word: Str) -> Bool {
  var after = copy page
  after.retype(word) catch _ { return false }
  after.ink_word()
  after.prints_that_are(:blotted).is_empty()
    and delivery.standing(after, line_of(page.quill)) != :missed
    and plan_for(after) is not none
}

fn choose_word(page: Manuscript, habit: Habit, edit rng: Rng) -> Text {
  (shortest, longest) = match habit {
    :delivers_last => (2, 4)
    :picks_long_words => (7, 8)
    else => (1, 8)
  }

  if habit is not :delivers_first | :ends_lines_early {
    endings = lexicon.starting_with(page.typed).filter(word => shortest <= word.size <= longest)
    for _ in 0..min(endings.size, 20) {
      word = endings[rng.below(endings.size)]
      if place(word, page.quill).start == page.quill and is_sound(page, word) { return word }
    }
  }

  if plan_for(page)?.first() is some(planned) { return planned.text }
  lexicon.starting_with(page.typed).first_where(word => is_sound(page, word)) else panic("unfair")
}

// Whether the cat has begun, and the line that's being written has no more prints and owes nothing.
fn has_done_the_line(page: Manuscript) -> Bool {
  is_mid_line = page.typed == "" and column_of(page.quill) > 0
  is_mid_line and not page.prints.is_empty() and plan_for(page) == some([])
}

// Plays a whole page from its first moment, and thinks again whenever the cat makes a print.
fn play(
  offer: Commission,
  seed: Int,
  keys_a_second: Int,
  frames_a_second: Int,
  habit: Habit,
) -> Tally {
  var cat = Cat(offer.folio, seed), page = Manuscript(message: offer.message())
  var rng = random.new(seed), frames = 0, keys = 0, word = ""
  while not page.is_full() {
    if keys * frames_a_second > frames * keys_a_second {
      if cat.advance(edit page, 1.0 / F64(frames_a_second)) is not none { word = "" }
      frames += 1
      continue
    }

    if word == "" { word = choose_word(page, habit, edit rng) }
    if habit == :ends_lines_early and has_done_the_line(page) {
      page.break_line()
      word = ""
    } else if page.typed == word {
      page.ink_word()
      cat.notice_word()
      word = ""
    } else {
      page.type_letter(word[page.typed.size])
    }

    cat.notice_writing(page)
    keys += 1
  }

  score.tally(page)
}

fn expect_three_stars(offer: Commission, tally: Tally) {
  expect tally.gilded >= offer.folio.goal and tally.blots == 0 and tally.undelivered == 0
  expect tally.stars(offer.folio.goal) == 3
}

test "at one, two and eight keys a second, a scribe who plans each line earns three stars on all ten" {
  set_time_limit(300s)
  (offer, keys_a_second, habit) = (each(Commission.all), each(1, 2, 8), each(Habit.all))
  seed = 100 * Int(offer) + 10 * keys_a_second + Int(habit)
  expect_three_stars(offer, play(offer, seed, keys_a_second, 60, habit))
}

test "so does one at any speed in between, on Matins' two" {
  set_time_limit(300s)
  (offer, keys_a_second, habit) =
    (each(Commission.kitten, Commission.sing), each(3..=7), each(Habit.all))
  expect_three_stars(offer, play(offer, 10 * keys_a_second + Int(habit), keys_a_second, 20, habit))
}

// This is the cat's hardest case, since it has the most to do and never hurries.
test "Matins has enough prints for a scribe who ends lines early at two keys a second" {
  set_time_limit(300s)
  expect_three_stars(:kitten, play(:kitten, each(1000..1060), 2, 60, :ends_lines_early))
}
