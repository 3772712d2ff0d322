// How the cat gets about. It leaps from the bottom margin, and lands with all four paws in one
// square, so the only squares that it touches are those where it leaves a print.
import random { Rng }
import ./fair_play
import ./folios { Folio }
import ./grid { Print, Word, column_of, columns, line_of, squares }
import ./lexicon
import ./manuscript { Manuscript, carries_on }
import ./mischief { Step }

// The cat allows itself one more print each time that this many seconds pass without a word.
const patience = 15.0
const most_extra_prints = 2

// It aims to have made enough prints for the goal while this many squares are still to be written.
const squares_to_spare = 30

// At its usual pace it can follow this many keys a second. In a hurry it's `haste` times as quick.
const calm_pace = 2.0
const haste = 8

// The keys that it takes to write and ink the longest word.
const word_of_keys = F64(lexicon.longest_word + 1)

// A place on the page, which may be between squares or in the margin.
pub data Spot { column: F64, line: F64 }

pub const ink_puddle = Spot { column: 14.5, line: 8.35 }

fn spot_of(square: Int) -> Spot {
  Spot { column: F64(column_of(square)), line: F64(line_of(square)) }
}

pub type Activity = resting | crouching | pouncing(Step) | perching | leaving

table seconds_for(activity: Activity) -> F64 {
  :resting     => 0.4
  :crouching   => 0.5
  :pouncing(_) => 0.55
  :perching    => 0.45
  :leaving     => 0.6
}

pub type Cat {
  pub readonly activity: Activity = :resting,
  // These are the ends of its latest leap.
  pub readonly from: Spot = ink_puddle,
  pub readonly to: Spot = ink_puddle,
  // This is above 0 if it changed its mind in the air.
  takeoff_height: F64 = 0.0,
  elapsed: F64 = 0.0,
  seconds_ignored: F64 = 0.0,
  // It hurries while the inked words have taken more keys than this.
  keys_expected: F64,
  folio: Folio,
  rng: Rng,
}
  claim if @activity is :pouncing(step) { identical(@to, spot_of(step.print.square)) }

// What's already on the page gives it no reason to hurry.
pub fn Cat.new(folio: Folio, seed: Int, page: Manuscript = Manuscript()) -> Cat {
  Cat { folio, rng: random.new(seed), keys_expected: keys_inked(page) + word_of_keys }
}

// How much of its activity is done, from 0 to 1.
pub fn Cat.progress(self) -> F64 { min(@elapsed / seconds_for(@activity), 1.0) }

pub fn Cat.is_airborne(self) -> Bool { @activity is :pouncing(_) | :leaving }

// The place that it's on, or above.
pub fn Cat.spot(self) -> Spot {
  if not @is_airborne() { return @to }
  Spot {
    column: @from.column + (@to.column - @from.column) * @progress(),
    line: @from.line + (@to.line - @from.line) * @progress(),
  }
}

// How high it is, from 0 on the ground to 1 at the top of a leap.
pub fn Cat.height(self) -> F64 {
  if not @is_airborne() { return 0.0 }
  max(4.0 * @progress(), @takeoff_height) * (1.0 - @progress())
}

// If the cat is pouncing, the page would accept its print.
spec fn Cat.aims_fairly(self, page: Manuscript) -> Bool {
  :pouncing(step) = @activity else return true
  fair_play.is_fair(page, step.print, step.plan)
}

// Lets time pass, and returns the print that the cat made, if any.
pub fn Cat.advance(edit self, edit page: Manuscript, seconds: F64) -> Print? {
  claim page.written == old page.written and page.typed == old page.typed
  claim page.quill == old page.quill and carries_on(old page, page)
  claim page.message == old page.message
  claim page.prints
    == if result is some(print) { old page.prints + [print] } else { old page.prints }
  claim if (old self).aims_fairly(old page) { @aims_fairly(page) }

  // Manuscript's claims only bind its methods, so this keeps the cat from going around `stamp`.
  claim if result is some(print) {
    any plan: List<Word> { fair_play.is_fair(old page, print, plan) }
  }

  // However much it hurries, it's left standing on the square that it has stamped.
  claim if result is some(print) {
    not @is_airborne() and identical(@spot(), spot_of(print.square))
  }

  @seconds_ignored += seconds

  // A scribe who stops to think can save up a line's worth of keys, and write it in one go. One who
  // has rushed only owes a word's worth, so the cat soon calms down.
  keys = keys_inked(page)
  @keys_expected =
    (@keys_expected + calm_pace * seconds).clamp(keys - word_of_keys, keys + F64(columns))
  turns = if keys > @keys_expected { haste } else { 1 }
  for _ in 0..turns {
    if @act(edit page, seconds) is some(print) { return print }
  }

  none
}

// A word takes a key for each letter, and one more to ink it.
fn keys_inked(page: Manuscript) -> F64 { F64(page.written.sum(word => word.text.size + 1)) }

// Gets on with its activity, and begins the next if that's done.
fn Cat.act(edit self, edit page: Manuscript, seconds: F64) -> Print? {
  @elapsed += seconds
  if @progress() < 1.0 { return none }
  match copy @activity {
    :resting => @begin(if @next_step(page) is none { :resting } else { :crouching })
    :crouching | :perching => @leap(page)
    :leaving => @begin(:resting)
    :pouncing(step) => {
      if page.stamp(step.print, step.plan) {
        @begin(:perching)
        return step.print
      }

      @leap(page)
    }
  }

  none
}

// Call this whenever the writing changes. If the cat's step is no longer fair, it twists in the
// air.
pub fn Cat.notice_writing(edit self, page: Manuscript) {
  claim @aims_fairly(page)

  :pouncing(step) = copy @activity else return
  if mischief.step_for(page, step.print) is some(replanned) {
    @activity = :pouncing(replanned)
  } else {
    @leap(page)
  }
}

pub fn Cat.notice_word(edit self) { @seconds_ignored = 0.0 }

fn Cat.next_step(edit self, page: Manuscript) -> Step? {
  if not @wants_to_help(page) { return none }
  mischief.choose_step(page, @folio.letters, edit @rng)
}

fn Cat.wants_to_help(self, page: Manuscript) -> Bool {
  is_behind = page.prints.size < @folio.goal * (page.quill + squares_to_spare) / squares
  is_behind or page.prints_that_are(:waiting).size < @folio.at_once + @extra_prints(page)
}

fn Cat.extra_prints(self, page: Manuscript) -> Int {
  // Someone who hasn't begun may still be reading the instructions.
  if page.written.is_empty() { return 0 }
  (@seconds_ignored / patience).floor().to_int_clamped(0, most_extra_prints)
}

// Sets off for the next print, or for the margin if there isn't one.
fn Cat.leap(edit self, page: Manuscript) {
  @takeoff_height = @height()
  @from = @spot()
  if @next_step(page) is some(step) {
    @begin(:pouncing(step))
  } else {
    @begin(if @from == ink_puddle { :resting } else { :leaving })
    @to = ink_puddle
  }
}

fn Cat.begin(edit self, take activity: Activity) {
  if activity is :pouncing(step) { @to = spot_of(step.print.square) }
  @activity = activity
  @elapsed = 0.0
}
