// Why the search only gives up when there's no plan.
part of planner

// Whether listed words can give each column from this one on its wanted letter, and include any
// word that's owed.
spec fn can_finish(wanted: [Letter?], column: Int, prefix: Str, owed: Text?) -> Bool {
  decreases max(wanted.size + 1 - column, 0)

  if owed is some(word) and column + word.size > wanted.size { return false }
  if owed is none and (every at in max(column, 0)..wanted.size { wanted[at] is none }) {
    return true
  }

  any text in lexicon.words {
    text.starts_with(prefix)
      and fits(wanted, text, column)
      and can_finish(wanted, column + text.size + 1, "", owed_after(text, owed))
  }
}

spec fn owed_after(text: Str, owed: Text?) -> Text? {
  if owed == text { none } else { owed }
}

spec fn are_dead(ends: Set<(Int, Bool)>, wanted: [Letter?], owed: Text?) -> Bool {
  every end in ends {
    not can_finish(wanted, end.0, "", if end.1 { owed } else { none })
  }
}

// Whether they can if this word comes first.
spec fn leads_on(wanted: [Letter?], column: Int, prefix: Str, owed: Text?, text: Str) -> Bool {
  text.starts_with(prefix)
    and fits(wanted, text, column)
    and can_finish(wanted, column + text.size + 1, "", owed_after(text, owed))
}

// The word that the search tries after `i` others.
spec fn turn(i: Int, start: Int, count: Int) -> Int {
  require count > 0

  (i + (start + 1) * 1931) % count
}

proof fn every_word_gets_a_turn(index: Int, start: Int, count: Int) {
  require 0 <= index < count and start >= 0

  claim any i in 0..count { turn(i, start, count) == index }

  first = turn(0, start, count)
  i = if index >= first { index - first } else { index + count - first }
  prove turn(i, start, count) == index
}

// By induction on the plan, whose first word must fit.
proof fn a_plan_can_finish(
  wanted: [Letter?],
  line: Int,
  column: Int,
  prefix: Str,
  owed: Text?,
  plan: [Word],
) {
  require wanted.size == columns and 0 <= column <= columns + 1 and 0 <= line <= lines
  require is_writable(plan, line, line * columns + column, prefix) and includes(plan, owed)
  require every at in column..columns {
    if wanted[at] is some(letter) { puts_letter(plan, line * columns + at, letter) }
  }

  claim can_finish(wanted, column, prefix, owed)

  if plan.first() is some(word) {
    a_plan_can_finish(
      wanted,
      line,
      column + word.text.size + 1,
      "",
      owed_after(word.text, owed),
      plan[1..],
    )
  }
}
