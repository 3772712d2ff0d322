import ./grid { Print }
import ./helpers { commission_after, page_after, plan_from, press }

fn tally_with_q_and_e(keys: Str) -> Tally {
  var page = Manuscript()
  expect page.stamp(Print { square: 4, letter: 'q' }, plan_from(0, "the quite"))
  expect page.stamp(Print { square: 8, letter: 'e' }, plan_from(0, "the quite"))
  press(edit page, keys)
  tally(page)
}

expect tally(page_after("the cat the do")) == Tally { points: 6, gilded: 0, blots: 0 }
expect tally_with_q_and_e("the quite ") == Tally { points: 8 + 2 * 40, gilded: 2, blots: 0 }
expect tally_with_q_and_e("the queen ") == Tally { points: 8 + 30, gilded: 1, blots: 1 }
expect tally_with_q_and_e("the cat eats ") == Tally { points: 10 + 10, gilded: 1, blots: 1 }

test "stars are for half the goal, the goal, and the goal with no blots" {
  for (gilded, blots, stars) in [(4, 0, 0), (5, 9, 1), (9, 0, 1), (10, 1, 2), (10, 0, 3)] {
    expect Tally { points: 0, gilded, blots }.stars(10) == stars
  }
}

fn points_after(keys: Str) -> Int { tally(commission_after(keys)).points }

test points_after {
  "cats never never "                           => 29
  "cats never never leave "                     => 54
  "cats never never leave /cat/"                => 57
  "cats never never leave /cat/a/a/a/cats "     => 58
  // A repeat earns nothing for its letters, but is still paid for delivering.
  "cats never never leave /cat/a/a/a/cats cat " => 78
}

test "the points for delivering are never multiplied, and a blot doesn't cost them" {
  var page = commission_after("")
  expect page.stamp(Print { square: 4, letter: 'n' }, plan_from(0, "the never"))
  expect page.stamp(Print { square: 6, letter: 'v' }, plan_from(0, "the never"))
  (keys, points, blots) = each(("the never ", 8 + 2 * 20 + 20, 0), ("so never ", 7 + 20, 2))
  press(edit page, keys)
  expect tally(page) == Tally { points, gilded: 2 - blots, blots, undelivered: 6 }
}

test "only the third star needs the whole message" {
  for (gilded, undelivered, stars) in [(4, 0, 0), (5, 7, 1), (10, 7, 2), (10, 1, 2), (10, 0, 3)] {
    expect Tally { points: 0, gilded, blots: 0, undelivered }.stars(10) == stars
  }
}
