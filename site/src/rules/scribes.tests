// The scribes who play whole pages in the tests.
import random { Rng }
import ./cat { Cat }
import ./delivery
import ./desks { Desk }
import ./grid { Print, Word, column_of, line_of, place }
import ./hints { Answer, Mouse }
import ./lexicon
import ./manuscript { Manuscript }
import ./moves { Move }
import ./planner
import ./score { Tally }

// What a scribe who plans each line does with the room that the prints and any owed word leave.
// One who picks words tries some with this many letters, before falling back on the first plan.
// That plan has the owed word as early as it can go, so picking short words delivers it last.
pub table Habit        | picks: (Int, Int)? | ends_lines_early: Bool {
  takes_the_first_plan | none               | false
  picks_short_words    | (2, 4)             | false
  picks_any_word       | (1, 8)             | false
  picks_long_words     | (7, 8)             | false
  plans_and_ends_early | none               | true
  picks_and_ends_early | (1, 8)             | true
}

fn plan_for(page: Manuscript) -> List<Word>? {
  planner.plan_keeping_typed(page, delivery.owed(page, line_of(page.quill)))
}

// Whether the word would blot nothing and miss nothing, and leave a line that can be finished.
fn is_sound(page: Manuscript, word: Str) -> Bool {
  var after = copy page
  after.retype(word) catch _ { return false }
  after.ink_word()
  after.prints_that_are(:blotted).is_empty()
    and delivery.standing(after, line_of(page.quill)) != :missed
    and plan_for(after) is not none
}

fn choose_word(page: Manuscript, habit: Habit, edit rng: Rng) -> Text {
  if habit.picks is some((shortest, longest)) {
    endings = lexicon.starting_with(page.typed).filter(word => shortest <= word.size <= longest)
    for _ in 0..min(endings.size, 20) {
      word = endings[rng.below(endings.size)]
      if place(word, page.quill).start == page.quill and is_sound(page, word) { return word }
    }
  }

  if plan_for(page)?.first() is some(planned) { return planned.text }
  lexicon.starting_with(page.typed).first_where(word => is_sound(page, word)) else panic("unfair")
}

// Whether the cat has begun, and the line that's being written has no more prints and owes nothing.
fn has_done_the_line(page: Manuscript) -> Bool {
  is_mid_line = page.typed == "" and column_of(page.quill) > 0
  is_mid_line and not page.prints.is_empty() and plan_for(page) == some([])
}

// Plays a whole page from its first moment, and thinks again whenever the cat makes a print.
pub fn play_carefully(
  fresh: Desk,
  seed: Int,
  keys_a_second: Int,
  frames_a_second: Int,
  habit: Habit,
) -> Tally {
  var cat = Cat(fresh.job.folio(), seed), page = copy fresh.page
  var rng = random.new(seed), frames = 0, keys = 0, word = ""
  while not page.is_full() {
    if keys * frames_a_second > frames * keys_a_second {
      if cat.advance(edit page, 1.0 / F64(frames_a_second)) is not none { word = "" }
      frames += 1
      continue
    }

    if word == "" { word = choose_word(page, habit, edit rng) }
    if habit.ends_lines_early and has_done_the_line(page) {
      page.break_line()
      word = ""
    } else if page.typed == word {
      page.ink_word()
      cat.notice_word()
      word = ""
    } else {
      page.type_letter(word[page.typed.size])
    }

    cat.notice_writing(page)
    keys += 1
  }

  score.tally(page)
}

// A scribe who pays no heed to the prints.
pub data Careless {
  cat: Cat,
  rng: Rng,
  page: Manuscript = Manuscript(),
  mouse: Mouse = Mouse(),
  // Chance alone would seldom ask the mouse, and would hardly ever deliver a word.
  asks_often: Bool = false,
  delivers_often: Bool = false,
}

// Gives the cat a moment, checks any print that it makes, and then makes a move. Returns what the
// mouse said, if it was asked.
pub fn Careless.take_turn(edit self) -> Answer? {
  for _ in 0..@rng.below(6) {
    if @cat.advance(edit @page, 0.25) is some(print) { expect_it_can_be_saved(@page, print) }
  }

  is_asking = @asks_often and @rng.below(20) == 0
  answer = @attempt(if is_asking { :ask_mouse } else { careless_move(@page, edit @rng) })
  if @delivers_often
      and delivery.owed(@page, line_of(@page.quill)) is some(owed)
      and @rng.below(10) == 0 {
    _ = @attempt(:whole_word(owed))
  }

  @cat.notice_writing(@page)
  answer
}

fn Careless.attempt(edit self, move: Move) -> Answer? {
  moves.apply(move, edit @page, edit @mouse) catch _ { none }
}

fn expect_it_can_be_saved(page: Manuscript, print: Print) {
  line = line_of(print.square)
  expect planner.find_plan(page, line, page.prints_that_are(:waiting)) is not none
  expect page.prints_that_are(:blotted).all(blot => line_of(blot.square) != line)
}

// Mostly carries on with some listed word, wherever that leads, and sometimes slips.
fn careless_move(page: Manuscript, edit rng: Rng) -> Move {
  slips: List<Move> = [:erase_letter, :erase_word, :line_break, :space, :ask_mouse, :letter('q')]
  endings = lexicon.starting_with(page.typed)
  if endings.is_empty() or rng.below(10) == 0 { return slips[rng.below(slips.size)] }
  word = endings[rng.below(endings.size)]
  if word == page.typed { :space } else { :letter(word[page.typed.size]) }
}
