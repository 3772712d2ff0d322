// One page of writing. Only this file can change one, so its claims hold everywhere.
import ./delivery
import ./fair_play
import ./grid {
  Letter, Print, Word, column_of, columns, line_of, lines, place, squares, start_of_next_line,
}
import ./lexicon
import ./message { Message }
import ./mischief
import ./rewording

// Why the quill wouldn't do as it was asked.
pub type Refusal = no_room | no_word | unlisted | empty_line

pub type Fate = waiting | gilded | blotted

pub type Manuscript {
  pub readonly written: List<Word> = [],
  // The first square that's still open. Everything before it is settled.
  pub readonly quill: Int = 0,
  // The letters of the word being typed, which can still be taken back.
  pub readonly typed: Text = "",
  pub readonly prints: List<Print> = [],
  // Only a commission has one.
  pub readonly message: Message? = none,
}
  claim 0 <= @quill <= squares
  claim every word in @written { 0 <= word.start and word.start + word.text.size <= @quill }
  // Only listed words are written, and none is split across lines.
  claim every word in @written {
    lexicon.is_listed(word.text) and word.is_on_one_line() and word.next_start() <= @quill
  }
  claim if @written.first() is some(first) { first.start == 0 }
  claim every i in 1..@written.size { can_follow(@written[i - 1], @written[i].start) }
  claim if @written.last() is some(last) { can_follow(last, @quill) } else { @quill == 0 }
  // The word being typed is on the page, and it isn't split either.
  claim @typed.size <= columns and place(@typed, @quill).end() <= squares
  // Each print has a square to itself.
  claim every print in @prints { 0 <= print.square < squares }
  claim every i in 0..@prints.size {
    every earlier in 0..i { @prints[earlier].square != @prints[i].square }
  }
  // These cover methods that are added later, too. So none can get around the checks in `stamp`.
  claim every method { carries_on(old self, self) }
  claim every method except [stamp] { @prints == old @prints }
  claim every method except [reword] { @message == old @message }

// What any change to a page has to leave alone. Words and prints are only ever added, and only
// where the quill hadn't yet been.
pub spec fn carries_on(before: Manuscript, after: Manuscript) -> Bool {
  keeps_settled_words(before, after)
    and after.quill >= before.quill
    and after.written.size >= before.written.size
    and after.prints.size >= before.prints.size
    and (every i, word in after.written {
      if i < before.written.size { word == before.written[i] } else { word.start >= before.quill }
    })
    and (every i, print in after.prints {
      if i < before.prints.size { print == before.prints[i] } else { print.square >= before.quill }
    })
}

// A line's word only changes while it's owed, and never to one that's already inked on that line.
spec fn keeps_settled_words(before: Manuscript, after: Manuscript) -> Bool {
  was = before.message else return after.message is none
  now = after.message else return false
  every line in 0..lines {
    now.words[line] == was.words[line]
      or (before.quill < (line + 1) * columns
        and not delivery.is_inked_on(before, line, was.words[line])
        and not delivery.is_inked_on(before, line, now.words[line]))
  }
}

// So what holds of one change holds of any number of them.
pub proof fn changes_add_up(first: Manuscript, second: Manuscript, third: Manuscript) {
  require carries_on(first, second) and carries_on(second, third)

  claim carries_on(first, third)
}

// An inked word is final, a print stays in its square, and a capital or a blot stays as it is.
pub proof fn ink_is_final(before: Manuscript, after: Manuscript) {
  require carries_on(before, after)

  claim every word in before.written { after.written.has(word) }
  claim every print in before.prints { after.prints.has(print) }
  claim every print in before.prints {
    before.fate(print) == :waiting or after.fate(print) == before.fate(print)
  }
}

// Two words have either exactly one space or one line break between them.
spec fn can_follow(word: Word, start: Int) -> Bool {
  start == start_of_next_line(word.start)
    or (start == word.end() + 1 and start < start_of_next_line(word.start))
}

pub fn Manuscript.new(message: Message? = none) -> Manuscript {
  claim result.written.is_empty() and result.typed == "" and result.prints.is_empty()
  claim result.message == message

  Manuscript { message }
}

// An unwritten page with these prints on it, or none if one of them wouldn't be fair on a plain
// folio. They aren't held to the message, since a line's word may have changed after they landed.
pub fn Manuscript.printed(prints: [Print], message: Message?) -> Manuscript? {
  claim if result is some(page) {
    identical(page, Manuscript { prints: page.prints, message }) and page.prints == prints
  }

  var page = Manuscript()
  for done, print in prints {
    invariant identical(page, Manuscript { prints: page.prints }) and page.prints == prints[..done]

    step = try mischief.step_for(page, print)
    if not page.stamp(print, step.plan) { return none }
  }

  Manuscript { ..page, message }
}

pub fn Manuscript.is_full(self) -> Bool { @quill == squares }

// The word being typed, where it would be written.
pub fn Manuscript.draft(self) -> Word {
  spec fits = column_of(@quill) + @typed.size <= columns
  claim result.text == @typed
  claim result.start == if fits { @quill } else { start_of_next_line(@quill) }
  claim @typed.is_empty() or result.is_on_one_line()

  place(@typed, @quill)
}

// A word can be as long as a line, except on the last line, where it can't move down.
spec fn has_room(quill: Int, letters: Int) -> Bool { letters <= min(columns, squares - quill) }

pub fn Manuscript.type_letter(edit self, letter: Letter) {
  claim succeeds == has_room(@quill, old @typed.size + 1)
  claim identical(self, Manuscript { ..old self, typed: @typed })
  claim if fails { @typed == old @typed } else { @typed.bytes == old @typed.bytes + [letter] }

  @retype("{@typed}{Char(letter)}")
}

// Replaces the word being typed.
pub fn Manuscript.retype(edit self, text: Str) {
  claim succeeds == has_room(@quill, text.size)
  claim identical(self, Manuscript { ..old self, typed: @typed })
  claim @typed == if fails { old @typed } else { text }

  if text.size > columns or place(text, @quill).end() > squares { fail Refusal.no_room }
  @typed = text
}

pub fn Manuscript.erase_letter(edit self) {
  claim identical(self, Manuscript { ..old self, typed: @typed })
  claim (old @typed).starts_with(@typed)
  claim if (old @typed).bytes.last() is some('a'..='z') { @typed.size == old @typed.size - 1 }

  @typed = @typed.first_bytes(max(@typed.size - 1, 0))
}

pub fn Manuscript.erase_word(edit self) {
  claim identical(self, Manuscript { ..old self, typed: "" })

  @typed = ""
}

// Writes the word being typed for good, with its space.
pub fn Manuscript.ink_word(edit self) {
  claim succeeds == (old @typed != "" and lexicon.is_listed(old @typed))
  claim if fails { identical(self, old self) } else { @written == old @written + [old @draft()] }
  claim if succeeds { @quill == (old @draft()).next_start() and @typed == "" }
  claim @prints == old @prints

  if @typed.is_empty() { fail Refusal.no_word }
  if not lexicon.is_listed(@typed) { fail Refusal.unlisted }
  word = @draft()
  @quill = word.next_start()
  @typed = ""
  @written.push(word)
}

// Inks the word being typed, if there is one, and leaves the rest of its line empty.
pub fn Manuscript.break_line(edit self) {
  spec has_word = old @typed != ""
  claim succeeds
    == if has_word { lexicon.is_listed(old @typed) } else { column_of(old @quill) != 0 }
  claim if fails { identical(self, old self) } else { column_of(@quill) == 0 }
  claim if succeeds {
    @quill == start_of_next_line((old @draft()).start) and @typed == ""
  }

  claim @written == if succeeds and has_word { old @written + [old @draft()] } else { old @written }
  claim @prints == old @prints

  if @typed.is_empty() and column_of(@quill) == 0 { fail Refusal.empty_line }
  if not @typed.is_empty() { @ink_word() }
  if column_of(@quill) != 0 { @quill = start_of_next_line(@quill) }
}

// Gives a line another word to owe. Only `Job.reword` knows whose message it is, so go through
// that.
pub fn Manuscript.reword(edit self, line: Int, word: Str) {
  proved require lexicon.is_listed(word)
  claim succeeds
    == (delivery.owed(old self, line) is not none
      and not delivery.is_inked_on(old self, line, word)
      and not rewording.is_barred(old self, line, word))
  claim identical(self, Manuscript { ..old self, message: @message })
  claim if fails { identical(self, old self) } else { delivery.owed(self, line) == word }
  claim every other in 0..lines {
    other == line or delivery.word_for(self, other) == delivery.word_for(old self, other)
  }

  message = @message else fail rewording.Objection.not_owed
  if rewording.objection(self, line, word) is some(objection) { fail objection }
  @message = message.with_word(line, word)
}

pub fn Manuscript.fate(self, print: Print) -> Fate {
  claim (result == :gilded) == any word in @written {
    word.covers(print.square) and word.text[print.square - word.start] == print.letter
  }

  claim (result == :waiting) == (print.square >= @quill)

  if print.square >= @quill { return :waiting }
  if @written.any(word => word.absorbs(print)) { :gilded } else { :blotted }
}

// The prints that have this fate, in reading order.
pub fn Manuscript.prints_that_are(self, fate: Fate) -> List<Print> {
  claim every print in result { @prints.has(print) and @fate(print) == fate }
  claim every print in @prints { @fate(print) != fate or result.has(print) }
  claim result.size == @prints.count(print => @fate(print) == fate)
  claim every i in 1..result.size { result[i - 1].square < result[i].square }

  @prints.filter(print => @fate(print) == fate).sorted_by(print => print.square)
}

// Adds a print if that's fair, and returns whether it did. The cat has to bring the evidence: a
// plan of words that would absorb every print on the line, and deliver its word.
pub fn Manuscript.stamp(edit self, print: Print, plan: [Word]) -> Bool {
  claim identical(self, Manuscript { ..old self, prints: @prints })
  claim @prints == if result { old @prints + [print] } else { old @prints }
  claim result == fair_play.is_fair(old self, print, plan)

  // The plan is listed words, a space apart, that carry on from the writing and stay on the line.
  spec line = line_of(print.square)
  claim if result {
    plan.size > 0
      and plan[0].start == max(@draft().start, line * columns)
      and (line != line_of(@draft().start) or plan[0].text.starts_with(@typed))
  }

  claim if result {
    every i in 1..plan.size { plan[i].start == plan[i - 1].end() + 1 }
  }

  claim if result {
    every word in plan {
      lexicon.is_listed(word.text) and word.end() <= (line + 1) * columns
    }
  }

  // Nobody has to give up the word being typed. If it has any listed ending, then one of them goes
  // on an earlier line, or is the plan's first word.
  spec has_ending = any text in lexicon.words { text.starts_with(old @typed) }
  claim if result and @typed != "" and has_ending {
    any text in lexicon.words {
      ending = place(text, @quill)
      text.starts_with(@typed) and (ending.start < line * columns or ending == plan[0])
    }
  }

  // With the words that are already written, it absorbs all of that line's prints.
  claim if result {
    every other in @prints {
      line_of(other.square) != line
        or (any word in @written { word.absorbs(other) })
        or (any word in plan { word.absorbs(other) })
    }
  }

  // So a line that has a blot gets no more prints.
  claim if result {
    every other in @prints { line_of(other.square) != line or @fate(other) != :blotted }
  }

  // The cat never spoils a commission: the line's word is already inked on it, or is in the plan.
  claim if result and @message is some(message) {
    (any word in @written {
      line_of(word.start) == line and word.text == message.words[line]
    }) or (any word in plan { word.text == message.words[line] })
  }

  // The paw touches no writing, nor the word being typed, however that word is finished.
  claim if result {
    every word in @written { not word.covers(print.square) }
  }

  claim if result { print.square > @draft().start + @typed.size }
  claim if result and @typed != "" {
    every text in lexicon.words {
      not text.starts_with(@typed) or print.square > place(text, @quill).end()
    }
  }

  if not fair_play.is_clear(self, print.square) { return false }
  if not fair_play.is_rescue(self, print, plan) { return false }
  @prints.push(print)
  true
}
