import ./grid { Print }
import ./helpers { page_after, plan_from, press }

// There's a Q in the seventh square of the second line.
fn counts_after(keys: Str) -> List<(Int, Int)> {
  var page = Manuscript()
  expect page.stamp(Print { square: 24, letter: 'q' }, plan_from(18, "a big queen"))
  press(edit page, keys)
  counts(page).map(count => (count.square, count.length))
}

expect counts_after("a ").is_empty()
expect counts_after("a/the ") == [(22, 1), (23, 2)]
expect counts_after("a/a bi") == [(22, 3), (23, 4)]
expect counts_after("the cat is not badg") == [(22, 5), (23, 6)]
expect counts_after("a/a big ").is_empty() and counts_after("a/a big qu").is_empty()
