// The mouse, which will solve one line for each piece of cheese.
import ./delivery
import ./grid { Word, line_of }
import ./manuscript { Manuscript, carries_on }
import ./planner

pub table Answer | remark: Str {
  whispered      | "The mouse pencils in a way through. Type over it."
  left_out       | "The mouse saves the prints, but has left out this line’s word."
  no_prints      | "The mouse sees no prints ahead on this line."
  hopeless       | "The mouse can’t save every print on this line. Gild what you can."
  moved_down     | "This word has moved down a line. Ask the mouse once it’s inked or taken back."
  no_cheese      | "The cheese is gone, and the mouse doesn’t work for free."
}

const first_cheeses = 3

pub type Mouse { pub readonly cheeses: Int = first_cheeses, pub readonly paid_line: Int? = none }
  claim @cheeses >= 0

pub fn Mouse.new() -> Mouse {
  claim result.cheeses == 3 and result.paid_line is none

  Mouse {}
}

// The mouse beside a page that was kept. Gives none if no hints on that page could have left it so.
pub fn Mouse.after(page: Manuscript, cheeses: Int, paid_line: Int?) -> Mouse? {
  claim if result is some(mouse) { mouse.cheeses == cheeses and mouse.paid_line == paid_line }
  claim if result is some(mouse) {
    mouse.cheeses <= 3 and (mouse.cheeses == 3) == (mouse.paid_line is none)
  }

  line = paid_line else return if cheeses == first_cheeses { Mouse() } else { none }
  if not 0 <= cheeses < first_cheeses or not 0 <= line <= line_of(page.quill) { return none }

  // Each piece was spent on a line that has a print, and the last on this one.
  printed = Set.of(page.prints.map(print => line_of(print.square)).filter(other => other <= line))
  if not printed.has(line) or printed.size < first_cheeses - cheeses { return none }
  Mouse { cheeses, paid_line }
}

// A hint replaces the word being typed, which may be what the player is stuck on.
pub fn Mouse.ask(edit self, edit page: Manuscript) -> Answer {
  spec line = line_of(old page.quill)
  spec is_hint = result is :whispered | :left_out
  claim is_hint or (identical(self, old self) and identical(page, old page))
  claim page.written == old page.written and page.prints == old page.prints
  claim page.quill == old page.quill and carries_on(old page, page)
  claim page.message == old page.message

  // A piece of cheese is only taken for a hint, and only once for a line.
  spec is_paid = old @paid_line == line
  claim @cheeses == old @cheeses - if is_hint and not is_paid { 1 } else { 0 }
  claim if is_hint { page.typed == "" and not @whisper(page).is_empty() }

  // An owed word doesn't buy a hint for a line that has no prints ahead.
  claim if is_hint { not planner.saves_line(page, line, "", []) }

  // It only leaves out an owed word that can't be had without a blot, and then it says so.
  spec owed = delivery.owed(old page, line)
  claim if result == :whispered { planner.includes(@whisper(page), owed) }
  claim if result == :left_out {
    every plan: List<Word> {
      not (planner.saves_line(page, line, "", plan) and planner.includes(plan, owed))
    }
  }

  // Each excuse is true.
  claim if result == :no_cheese { @cheeses == 0 and not is_paid }
  claim if result == :no_prints { planner.saves_line(page, line, "", []) }
  claim if result == :hopeless {
    every plan: List<Word> { not planner.saves_line(page, line, "", plan) }
  }

  // To the player, "this line" is the one that shows the word being typed.
  spec shown_line = line_of((old page).draft().start)
  claim if result == :moved_down { shown_line > line }
  claim if result == :hopeless { shown_line == line }
  claim if result == :no_prints {
    every print in page.prints {
      line_of(print.square) != shown_line or page.fate(print) != :waiting
    }
  }

  // Moving down is no excuse while the line that the word has left can still be saved.
  claim if result == :moved_down {
    planner.saves_line(page, line, "", [])
      or every plan: List<Word> { not planner.saves_line(page, line, "", plan) }
  }

  has_moved_down = page.draft().start != page.quill
  plan = planner.plan_ignoring_typed(page, line_of(page.quill))
    else return if has_moved_down { :moved_down } else { :hopeless }
  if plan.is_empty() {
    return if has_moved_down { :moved_down } else { :no_prints }
  }

  if @paid_line != line_of(page.quill) {
    if @cheeses == 0 { return :no_cheese }
    @cheeses -= 1
    @paid_line = line_of(page.quill)
  }

  page.erase_word()
  if leaves_out_word(page, @whisper(page)) { :left_out } else { :whispered }
}

pub fn leaves_out_word(page: Manuscript, hint: [Word]) -> Bool {
  owed = delivery.owed(page, line_of(page.quill)) else return false
  not hint.is_empty() and hint.all(word => word.text != owed)
}

// The hint follows the page, so it stays right when the cat adds a print.
pub fn Mouse.whisper(self, page: Manuscript) -> List<Word> {
  spec line = line_of(page.quill)
  claim result.is_empty() or planner.saves_line(page, line, page.typed, result)
  claim result.is_empty() or @paid_line == line

  // One that's paid for only goes when no prints are left, or what's typed can't save them.
  claim if result.is_empty() and @paid_line == line and page.draft().start == page.quill {
    planner.saves_line(page, line, "", [])
      or every plan: List<Word> { not planner.saves_line(page, line, page.typed, plan) }
  }

  // It has the owed word whenever it can, and so it stays until that's done too.
  spec due = delivery.owed(page, line)
  claim if @paid_line == line and page.draft().start == page.quill {
    planner.includes(result, due) or every plan: List<Word> {
      not (planner.saves_line(page, line, page.typed, plan) and planner.includes(plan, due))
    }
  }

  if @paid_line != line_of(page.quill) { return [] }
  if delivery.owed(page, line_of(page.quill)) is some(owed)
      and planner.plan_keeping_typed(page, owed) is some(plan) {
    return plan
  }

  planner.plan_keeping_typed(page) else []
}
