// The scribe's handwriting. Each letter is a few strokes of a broad nib, so no font is needed.
import browser
import ./layout { Point, point }
import ./paint { Pen }

// The nib is this many times wider than it's thick, and is held at this angle.
const nib_ratio = 3.6
const nib_angle = -0.62

// Draws a letter in a square of the given size. `weight` is the nib's width, in hundredths of that.
pub fn draw_letter(pen: Pen, color: Str, letter: u8, center: Point, size: F64, weight: F64 = 13.5) {
  paint.enter(pen, center, scale: size / 100.0)
  pen.translate(-50, -50)

  // A canvas only has round pens. So stretch the canvas along the nib, and shrink the path to
  // match.
  pen.rotate(nib_angle)
  pen.scale(nib_ratio, 1)
  (sin, cos) = (nib_angle.sin(), nib_angle.cos())
  path = Path2D()
  path.add_path(Path2D(strokes(letter)), a: cos / nib_ratio, b: -sin, c: sin / nib_ratio, d: cos)
  pen.stroke_style = color
  pen.line_width = weight / nib_ratio
  pen.stroke(path)
  pen.restore()
}

// Draws a line of text that isn't on the grid, so its narrow letters can sit closer together.
pub fn draw_heading(pen: Pen, color: Str, text: Str, center: Point, size: F64) {
  var x = center.x - size * text.bytes.sum(advance) / 2.0
  for letter in text.bytes {
    draw_letter(pen, color, letter, point(x + size * advance(letter) / 2.0, center.y), size)
    x += size * advance(letter)
  }
}

table advance(letter: u8) -> F64 {
  'i' or 'j' or 'l' or ' ' => 0.32
  'f' or 'r' or 's' or 't' => 0.46
  'm' or 'w' or 'A'..='Z'  => 0.76
  else                     => 0.54
}

// These are in a box of 100 by 100, and small letters stand on the line at 76.
table strokes(letter: u8) -> Str {
  'a'  => "M33 41Q44 30 56 33Q64 35 64 46V70Q64 78 73 73M63 51Q30 54 31 67Q33 83 62 69"
  'b'  => "M25 15L34 11V70Q44 78 54 76Q70 71 70 52Q69 32 55 33Q45 34 35 43"
  'c'  => "M67 39Q60 31 50 33Q31 38 31 55Q32 76 50 76Q60 76 69 68"
  'd'  => "M63 38Q54 31 47 33Q29 38 29 56Q30 76 45 76Q54 75 63 67M55 15L64 11V70Q64 78 73 73"
  'e'  => "M33 56L67 48Q64 31 50 33Q31 38 31 55Q32 76 50 76Q60 76 69 68"
  'f'  => "M70 16Q62 9 55 12Q44 16 44 32V76M31 37H64M35 77H56"
  'g'  => "M64 38Q54 31 47 33Q30 38 30 54Q31 73 45 73Q54 72 64 64M65 33V78Q64 95 48 95Q39 95 32 89"
  'h'  => "M24 15L33 11V76M34 45Q46 32 56 33Q66 34 66 48V70Q66 78 75 73"
  'i'  => "M40 38L50 33V70Q50 79 61 72M49 16L51 19"
  'j'  => "M44 38L54 33V80Q53 96 36 94M53 16L55 19"
  'k'  => "M25 15L34 11V76M67 34Q56 46 36 54M46 51Q62 78 73 75"
  'l'  => "M40 15L49 11V69Q49 80 62 72"
  'm'  => "M14 38L22 33V76M23 44Q34 32 41 33Q49 34 49 46V76M50 44Q61 32 68 33Q76 34 76 46V70Q76 78 85 73"
  'n'  => "M24 38L33 33V76M34 45Q46 32 56 33Q66 34 66 48V70Q66 78 75 73"
  'o'  => "M50 33Q30 37 30 54Q31 76 50 76Q70 72 70 55Q69 33 50 33"
  'p'  => "M25 38L34 33V96M35 44Q46 32 56 33Q70 35 70 53Q69 73 53 76Q44 77 35 71"
  'q'  => "M64 38Q54 31 47 33Q29 38 29 56Q30 76 45 76Q54 75 64 67M65 33V96L74 91"
  'r'  => "M31 38L40 33V76M41 47Q52 31 60 33Q65 34 69 38M33 77H50"
  's'  => "M66 38Q58 31 48 33Q35 35 35 43Q35 50 50 54Q66 58 66 66Q64 76 50 76Q39 77 32 70"
  't'  => "M45 20V66Q45 77 55 76Q61 76 68 70M31 36H66"
  'u'  => "M24 38L33 33V62Q33 76 44 76Q54 76 65 65M66 33V70Q66 78 75 73"
  'v'  => "M25 36Q31 30 34 38L49 76Q72 50 68 33"
  'w'  => "M13 36Q19 30 22 38L35 76L50 36L64 76Q85 50 81 33"
  'x'  => "M27 35Q33 31 37 37L62 72Q66 78 73 74M69 33L30 76"
  'y'  => "M25 36Q31 30 34 38L51 74M69 33Q68 50 50 78Q40 96 27 93"
  'z'  => "M32 34H68L32 75H69"
  'A'  => "M19 80Q28 80 32 68L50 20L72 79H80M35 61H64M36 21H50"
  'B'  => "M33 21V79M24 21H50Q68 21 68 34Q67 46 44 49Q73 48 73 64Q72 79 52 79H24"
  'C'  => "M74 29Q66 19 53 20Q25 24 25 51Q27 80 54 80Q66 80 76 70"
  'D'  => "M32 21V79M22 21H46Q76 22 76 50Q74 79 46 79H22"
  'E'  => "M34 21V79M25 21H70V27M35 49H63M25 79H72V72"
  'F'  => "M36 21V79M27 21H72V27M37 50H64M27 79H48"
  'G'  => "M72 28Q64 19 52 20Q24 24 24 51Q26 80 52 80Q63 80 71 74V55M57 54H78"
  'H'  => "M30 21V79M70 21V79M30 50H70M22 21H38M62 21H78M22 79H38M62 79H78"
  'I'  => "M50 21V79M35 21H65M35 79H65"
  'J'  => "M58 21V62Q58 81 43 81Q34 81 29 72M43 21H72"
  'K'  => "M32 21V79M72 21L34 53M45 45L70 79H78M24 21H40M24 79H40"
  'L'  => "M37 21V79M28 21H47M28 79H72V70"
  'M'  => "M16 21H25L50 68L74 21L77 79M25 21L22 79M15 79H30M69 79H84"
  'N'  => "M21 21H30L70 79V21M29 21V79M21 79H38M62 21H78"
  'O'  => "M50 20Q23 24 23 50Q24 80 50 80Q77 76 77 50Q76 20 50 20"
  'P'  => "M35 21V79M26 21H52Q72 21 72 37Q70 56 37 56M26 79H47"
  'Q'  => "M50 18Q23 22 23 47Q24 75 50 75Q77 71 77 47Q76 18 50 18M48 61Q62 88 80 84"
  'R'  => "M32 21V79M23 21H49Q68 21 68 35Q66 51 34 52M48 52L70 79H78M23 79H41"
  'S'  => "M69 27Q61 19 49 20Q31 22 31 35Q31 44 50 49Q70 55 70 66Q68 80 50 80Q37 81 28 71"
  'T'  => "M50 21V79M24 29V21H76V29M39 79H61"
  'U'  => "M29 21V58Q29 80 50 80Q71 78 71 58V21M21 21H38M63 21H79"
  'V'  => "M27 21L50 80L73 21M19 21H37M65 21H81"
  'W'  => "M19 21L35 80L50 32L65 80L81 21M13 21H27M74 21H87"
  'X'  => "M29 21L71 79M71 21L29 79M22 21H37M64 21H78M22 79H36M63 79H78"
  'Y'  => "M28 21L50 53L72 21M50 53V79M21 21H36M65 21H79M39 79H61"
  'Z'  => "M29 29V21H71L28 79H72V70"
  else => ""
}
