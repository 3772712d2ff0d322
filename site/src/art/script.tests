test "every letter and capital has strokes of its own" {
  alphabet = "abcdefghijklmnopqrstuvwxyz"
  shapes = (alphabet + alphabet.upper_ascii()).bytes.map(letter => "{strokes(letter)}")
  expect Set.of(shapes).size == 52 and not shapes.has("")
}
