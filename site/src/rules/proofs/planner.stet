// Why the search only gives up when there's no plan.
part of planner

// Whether listed words can give each column from this one on its wanted letter.
spec fn can_finish(wanted: [Letter?], column: Int, prefix: Str) -> Bool {
  decreases max(wanted.size - column, 0)

  (every at in max(column, 0)..wanted.size { wanted[at] is none }) or any text in lexicon.words {
    text.starts_with(prefix)
      and fits(wanted, text, column)
      and can_finish(wanted, column + text.size + 1, "")
  }
}

// Whether they can if this word comes first.
spec fn leads_on(wanted: [Letter?], column: Int, prefix: Str, text: Str) -> Bool {
  text.starts_with(prefix)
    and fits(wanted, text, column)
    and can_finish(wanted, column + text.size + 1, "")
}

// The word that the search tries after `i` others.
spec fn turn(i: Int, start: Int, count: Int) -> Int {
  require count > 0

  (i + (start + 1) * 1931) % count
}

proof fn every_word_gets_a_turn(index: Int, start: Int, count: Int) {
  require 0 <= index < count and start >= 0

  claim any i in 0..count { turn(i, start, count) == index }

  first = turn(0, start, count)
  i = if index >= first { index - first } else { index + count - first }
  prove turn(i, start, count) == index
}

// By induction on the plan, whose first word must fit.
proof fn a_plan_can_finish(wanted: [Letter?], line: Int, column: Int, prefix: Str, plan: [Word]) {
  require wanted.size == columns and 0 <= column <= columns + 1 and 0 <= line <= lines
  require is_writable(plan, line, line * columns + column, prefix)
  require every at in column..columns {
    if wanted[at] is some(letter) { puts_letter(plan, line * columns + at, letter) }
  }

  claim can_finish(wanted, column, prefix)

  if plan.first() is some(word) {
    a_plan_can_finish(wanted, line, column + word.text.size + 1, "", plan[1..])
  }
}
