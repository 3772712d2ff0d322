import ./grid { Print }
import ./helpers { page_after, plan_from, press }

fn tally_with_q_and_e(keys: Str) -> Tally {
  var page = Manuscript()
  expect page.stamp(Print { square: 4, letter: 'q' }, plan_from(0, "the quite"))
  expect page.stamp(Print { square: 8, letter: 'e' }, plan_from(0, "the quite"))
  press(edit page, keys)
  tally(page)
}

expect tally(page_after("the cat the do")) == Tally { points: 6, gilded: 0, blots: 0 }
expect tally_with_q_and_e("the quite ") == Tally { points: 8 + 2 * 40, gilded: 2, blots: 0 }
expect tally_with_q_and_e("the queen ") == Tally { points: 8 + 30, gilded: 1, blots: 1 }
expect tally_with_q_and_e("the cat eats ") == Tally { points: 10 + 10, gilded: 1, blots: 1 }

test "stars are for half the goal, the goal, and the goal with no blots" {
  for (gilded, blots, stars) in [(4, 0, 0), (5, 9, 1), (9, 0, 1), (10, 1, 2), (10, 0, 3)] {
    expect Tally { points: 0, gilded, blots }.stars(10) == stars
  }
}
