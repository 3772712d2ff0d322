// Reads the canvas, by comparing its pixels with the tracings in alphabet.txt and numerals.txt. It
// uses none of the code that draws them, so it doesn't share that code's mistakes.
import test_tabs { BrowserTab, TestColor, css }
import ./picture { Picture }

// The ways that a letter is drawn. `drop` is how far it sits below the middle of its square. A
// pixel is part of it if its channels differ from `color` by less than `slack` in all. It may
// differ from its tracing at `strays` of the 143 points, which is more on a paw, where it's small
// and tilted.
pub table Hand | color: Int | slack: Int | size: F64 | drop: F64 | strays: Int {
  inked        | 0x2e1d14   | 140        | 46.0      | 0.0       | 5
  delivered    | 0xc4140e   | 120        | 46.0      | 0.0       | 5
  typed        | 0x1f4694   | 110        | 46.0      | 0.0       | 5
  pencilled    | 0xb3a48c   | 45         | 46.0      | 0.0       | 5
  stamped      | 0xfff6dc   | 400        | 33.0      | 5.5       | 24
  gilded       | 0xffe596   | 90         | 44.0      | 0.0       | 5
}

// The tracings were taken from the canvas, and checked by eye. If you reshape a letter, a failing
// test prints its new one.
const alphabet: Str = embed "alphabet.txt"
const numerals: Str = embed "numerals.txt"

// Each band of the file has a line of letters, above their tracings.
fn known_tracings(file: Str) -> List<(Text, Text)> {
  var known = List<(Text, Text)>()
  for band in file.split_text("\n\n") {
    rows = band.lines().map(row => row.words().list())
    for i, letter in rows[0] {
      known.push((letter, rows[1..].map(row => row[i]).join("\n") + "\n"))
    }
  }

  known
}

type Source = canvas(BrowserTab) | saved(Picture)

pub type Reader { source: Source, scale: F64 }

pub fn Reader.new(tab: BrowserTab) -> Reader {
  Reader { source: :canvas(tab), scale: tab.bounding_box(css("canvas")).width / 1000.0 }
}

pub fn Reader.of_saved(take saved: Picture) -> Reader {
  Reader { scale: F64(saved.width) / 1000.0, source: :saved(saved) }
}

// The color this far from the middle of a square. Lines and squares are counted from 1.
pub fn Reader.color(self, line: Int, square: Int, x: F64, y: F64) -> TestColor {
  (across, down) = ((F64(63 + 46 * square) + x) * @scale, (F64(81 + 60 * line) + y) * @scale)
  match @source {
    :canvas(tab) => tab.color_at(css("canvas"), across, down)
    :saved(saved) => saved.color_at(whole(across), whole(down))
  }
}

fn whole(position: F64) -> Int {
  position.floor().to_int() else panic("that's off the picture")
}

// What the hand has written in these squares, with a space for each that it has left empty.
pub fn Reader.text(self, hand: Hand, line: Int, first: Int, last: Int) -> Text {
  var found = ""
  for square in first..=last { found.add(@letter(hand, line, square)) }
  found
}

// A "_" for each of a line's squares that's underlined in red, and a space for the others. It
// looks between the ornaments that hang from a capital.
pub fn Reader.underlines(self, line: Int) -> Text {
  var found = ""
  for square in 1..=18 {
    is_ruled =
      [-9.0, 9.0].all(x => difference(@color(line, square, x, 26.5), Hand.delivered.color) < 60)
    found.push(if is_ruled { '_' } else { ' ' })
  }

  found
}

// A shape that's like no letter is given as its tracing.
pub fn Reader.letter(self, hand: Hand, line: Int, square: Int) -> Text {
  likest(@tracing(hand, line, square), alphabet, hand.strays)
}

fn likest(seen: Str, file: Str, strays: Int) -> Text {
  if not seen.has('#') { return " " }
  likenesses = known_tracings(file).map(((name, known)) => (mismatches(seen, known), name))
  (count, name) = likenesses.min() else panic("there are no tracings")
  if count <= strays { name } else { "\n{seen}" }
}

fn mismatches(seen: Str, known: Str) -> Int {
  var count = 0
  for i, mark in seen.bytes {
    if mark != known[i] { count += 1 }
  }

  count
}

// A "#" for each point of a grid that the hand has marked, and a "." for the others, row by row.
fn Reader.tracing(self, hand: Hand, line: Int, square: Int) -> Text {
  tilt = if hand == :stamped { F64(((line - 1) * 18 + square - 1) * 7 % 5 - 2) * 0.07 } else { 0.0 }
  step = hand.size / 46.0 * 3.0
  var marks = ""
  for row in -6..=6 {
    for column in -5..=5 {
      (x, y) = (F64(column) * step + 0.25, F64(row) * step + hand.drop + 0.25)
      seen = @color(line, square, x * tilt.cos() - y * tilt.sin(), x * tilt.sin() + y * tilt.cos())
      marks.push(if difference(seen, hand.color) < hand.slack { '#' } else { '.' })
    }

    marks.push('\n')
  }

  marks
}

// Numbers are set in one of the machine's fonts, so this goes by how far their ink spreads from the
// middle of the square. That's enough to tell 9 from 10.
pub fn Reader.digits(self, line: Int, square: Int) -> Int {
  ground = @color(line, square, 0.0, -15.0)
  for x in reverse 0..=9 {
    for y in -5..=5 {
      for side in [-1, 1] {
        seen = @color(line, square, F64(side) * (F64(x) + 0.5), F64(y) + 0.5)
        if seen.b < ground.b - 25 {
          return if x >= 6 { 2 } else { 1 }
        }
      }
    }
  }

  0
}

// Reads a number in a large window. Its ink is stretched to fill a tracing of 10 by 10 points, so
// that the machine's font matters less.
pub fn Reader.number(self, line: Int, square: Int) -> Text {
  var ink = List<(Int, Int)>()
  for y in -12..=14 {
    for x in -15..=15 {
      seen = @color(line, square, 0.75 * F64(x), 0.75 * F64(y))
      if luminance(seen) < 0.35 { ink.push((x, y)) }
    }
  }

  if ink.is_empty() { return " " }
  (columns, rows) = (stretched(ink.map(point => point.0)), stretched(ink.map(point => point.1)))
  var marks = ""
  for (top, bottom) in rows {
    for (left, right) in columns {
      is_inked = ink.any(((x, y)) => left <= x <= right and top <= y <= bottom)
      marks.push(if is_inked { '#' } else { '.' })
    }

    marks.push('\n')
  }

  likest(marks, numerals, 30)
}

// Divides the span of these positions in ten, and gives the first and last of each part.
fn stretched(positions: [Int]) -> List<(Int, Int)> {
  (first, last) = (positions.min() else 0, positions.max() else 0)
  span = last - first + 1
  List.filled_by(10, i => (first + i * span / 10, first + ((i + 1) * span - 1) / 10))
}

// What's darker than the ruling in a square, or just outside it. Lengths are in the picture's
// units.
pub data Mark { height: F64, reach: F64, darkest: TestColor }

pub fn Reader.mark(self, line: Int, square: Int) -> Mark {
  var rows = List<F64>(), reach = 0.0, darkest = TestColor { r: 255, g: 255, b: 255 }
  for row in -16..=16 {
    for column in -16..=16 {
      (x, y) = (1.5 * F64(column), 1.5 * F64(row))
      seen = @color(line, square, x, y)
      if luminance(seen) < luminance(darkest) { darkest = seen }
      if luminance(seen) > 0.35 { continue }
      rows.push(y)
      reach = max(reach, max(x.abs(), y.abs()))
    }
  }

  height = if rows.is_empty() { 0.0 } else { rows[rows.size - 1] - rows[0] + 1.5 }
  Mark { height, reach, darkest }
}

// These two are as the Web Content Accessibility Guidelines define them.
pub fn contrast(dark: TestColor, light: TestColor) -> F64 {
  (luminance(light) + 0.05) / (luminance(dark) + 0.05)
}

fn luminance(color: TestColor) -> F64 {
  0.2126 * linear(color.r) + 0.7152 * linear(color.g) + 0.0722 * linear(color.b)
}

fn linear(channel: Int) -> F64 {
  share = F64(channel) / 255.0
  if share <= 0.04045 { share / 12.92 } else { ((share + 0.055) / 1.055).pow(2.4) }
}

pub fn difference(seen: TestColor, color: Int) -> Int {
  (red, green, blue) = (color >> 16, (color >> 8) & 255, color & 255)
  (seen.r - red).abs() + (seen.g - green).abs() + (seen.b - blue).abs()
}
