// The words on the page, and the square where the next letter goes.
import browser
import ../rules/counting
import ../rules/grid { Word, squares }
import ../rules/manuscript { Manuscript }
import ./layout { center_of, square_size }
import ./paint { Pen }
import ./script

pub fn draw_word(pen: Pen, color: Str, word: Word) {
  claim before script.draw_letter(letter: shown, center: at) {
    any square: Int {
      0 <= square - word.start < word.text.size
        and shown == word.text[square - word.start]
        and identical(at, center_of(square))
    }
  }

  for i, letter in word.text.bytes {
    script.draw_letter(pen, color, letter, center_of(word.start + i), square_size)
  }
}

// The rule runs just below the squares, so that a capital or a blot doesn't hide it.
pub fn draw_delivered(pen: Pen, word: Word) {
  draw_word(pen, paint.rubric, word)
  (first, last) = (center_of(word.start), center_of(word.end() - 1))
  paint.stroke(pen, paint.rubric, 4.0, "M{first.x - 19.0} {first.y + 27.0}H{last.x + 19.0}")
}

pub fn draw_cursor(pen: Pen, page: Manuscript, time: F64) {
  square = page.draft().end()
  if square >= squares { return }
  half = square_size / 2.0
  paint.enter(pen, center_of(square))
  pen.fill_style = "rgb(36 71 155 / {0.13 + 0.06 * (time * 4.0).sin()})"
  pen.fill_rect(-half, -half, square_size, square_size)
  paint.stroke(pen, paint.wet_ink, 3.0, "M{2.0 - half} {half}H{half - 2.0}")
  pen.restore()
}

// The numbers don't shrink with the page below this many pixels.
const least_count_size = 11.0

// `pixel` is how many of the picture's units a pixel covers.
pub fn draw_count(pen: Pen, page: Manuscript, pixel: F64) {
  size = max(17.0, least_count_size * pixel)
  pen.font = "italic {size}px Georgia, serif"
  pen.text_align = :center
  pen.fill_style = "rgb(108 74 40)"
  for count in counting.counts(page) {
    center = center_of(count.square)

    // On the smallest pages, two digits are squeezed to stay clear of the next square's.
    pen.fill_text("{count.length}", center.x, center.y + 0.35 * size, 0.75 * square_size)
  }
}
