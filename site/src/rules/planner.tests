import ./helpers { page_after }

type Column = Int where 0 <= it < columns

fn blots(word: Word, print: Print) -> Bool {
  word.start <= print.square <= word.end() and not word.absorbs(print)
}

// A slow model, which works forward through all the squares at which a word could start.
fn can_absorb(prints: [Print]) -> Bool {
  var starts = Set.of([0])
  for start in 0..columns {
    if not starts.has(start) { continue }
    for text in lexicon.words {
      word = Word { start, text }
      if word.end() <= columns and not prints.any(print => blots(word, print)) {
        starts.add(word.end() + 1)
      }
    }
  }

  starts.any(start => prints.all(print => print.square < start))
}

test "a plan is found whenever there is one, and it passes the check" (
  first: (Column, Letter),
  second: (Column, Letter),
  third: (Column, Letter),
) {
  set_time_limit(120s)
  letters = Map.of([first, second, third], pair => pair)
  prints = letters.map((square, letter) => Print { square, letter })
  found = find_plan(Manuscript(), 0, prints)
  expect (found is not none) == can_absorb(prints)
  if found is some(plan) {
    expect prints.all(print => fair_play.is_rescue(Manuscript(), print, plan))
  }
}

// The same model, with a second set of squares for those that come after the owed word.
fn can_absorb_with(prints: [Print], owed: Str) -> Bool {
  var without = Set.of([0]), after = Set<Int>()
  for start in 0..columns {
    for text in lexicon.words {
      word = Word { start, text }
      if word.end() > columns or prints.any(print => blots(word, print)) { continue }
      if without.has(start) { without.add(word.end() + 1) }
      if after.has(start) or (without.has(start) and text == owed) { after.add(word.end() + 1) }
    }
  }

  after.any(start => prints.all(print => print.square < start))
}

test "a plan with the owed word is found whenever there is one" (
  first: (Column, Letter),
  second: (Column, Letter),
  third: (Column, Letter),
  pick: u16,
) {
  set_time_limit(180s)
  owed = lexicon.words[Int(pick) * 31 % lexicon.words.size]
  letters = Map.of([first, second, third], pair => pair)
  prints = letters.map((square, letter) => Print { square, letter })
  found = find_plan(Manuscript(), 0, prints, owed)
  expect (found is not none) == can_absorb_with(prints, owed)
  if found is some(plan) {
    expect plan.any(word => word.text == owed)
    expect prints.all(print => fair_play.is_rescue(Manuscript(), print, plan))
  }
}

test "a short word now rescues a Q later" {
  prints = [Print { square: 7, letter: 'q' }, Print { square: 10, letter: 'z' }]
  expect find_plan(page_after("the "), 0, prints)?.first()?.text.size == 2
  expect find_plan(page_after("the a "), 0, prints) is none
}

test "no word ends in Q, so the last square can't have one" {
  expect find_plan(Manuscript(), 0, [Print { square: 17, letter: 'q' }]) is none
  expect find_plan(Manuscript(), 0, [Print { square: 17, letter: 'x' }]) is not none
}

test "a plan finishes the word being typed" {
  prints = [Print { square: 4, letter: 'a' }]
  expect find_plan(page_after("zeb"), 0, prints)?.first()?.text.starts_with("zebra") == true
  expect find_plan(page_after("zep"), 0, prints) is none
}

test "a plan for the next line begins with a word that has to move down" {
  page = page_after("the cat is a umbr")
  expect find_plan(page, 1, [Print { square: 27, letter: 'c' }])?.first()?.text == "umbrella"
  expect find_plan(page, 1, [Print { square: 27, letter: 'x' }]) is none
  expect find_plan(page, 2, [Print { square: 45, letter: 'x' }]) is not none
}

test "there's no plan for a line that the word being typed has left" {
  expect plan_keeping_typed(page_after("the cat is a queens")) is none
}
