// The mouse in the margin, which gives hints, and the cheese that's left to pay it with.
import browser
import ./layout { point }
import ./paint { Pen }

const coat = "#a99f99"
const pink = "#eaa9a2"

pub fn draw(pen: Pen, cheeses: Int, time: F64) {
  paint.enter(pen, point(150.0, 660.0))
  paint.stroke(pen, "#b97f78", 2.5, "M-16 -6C-50 4 -62 -22 {-46.0 + 4.0 * (time * 2.0).sin()} -36")
  draw_part(pen, coat, "M-18 0C-28 -24 -12 -46 4 -44C20 -40 22 -14 14 0Z")
  paint.oval(pen, "#ece4da", point(9.0, -17.0), 7.0, 13.0)
  draw_part(pen, pink, "M4 1Q14 -7 24 1Z")
  paint.stroke(pen, paint.ink, 1.6, "M2 -29Q10 -21 21 -27")
  draw_head(pen, nod: 0.07 * (time * 3.0).sin())
  for i in 0..cheeses { draw_cheese(pen, 48.0 + 42.0 * F64(i)) }
  pen.restore()
}

fn draw_part(pen: Pen, color: Str, path: Str) {
  paint.stroke(pen, paint.ink, 3.2, path)
  paint.fill(pen, color, path)
}

fn draw_head(pen: Pen, nod: F64) {
  paint.enter(pen, point(6.0, -48.0), angle: nod)
  draw_part(pen, coat, "M-5 -17a9 9 0 1 1 0 0.1Z")
  draw_part(pen, coat, "M-13 0C-13 -18 12 -16 28 2C14 14 -13 16 -13 0")
  draw_part(pen, coat, "M-23 -13a11 11 0 1 1 0 0.1Z")
  paint.dot(pen, pink, point(-11.5, -13.0), 7.0)
  paint.dot(pen, paint.ink, point(11.0, -3.0), 2.3)
  paint.dot(pen, "#c96a68", point(28.0, 2.0), 3.0)
  paint.stroke(pen, paint.ink, 0.7, "M21 4L30 15M19 5L22 17")
  pen.restore()
}

fn draw_cheese(pen: Pen, x: F64) {
  paint.enter(pen, point(x, 0.0))
  draw_part(pen, "#f2c13d", "M0 0V-13L22 -25Q31 -22 32 -16V0Z")
  paint.fill(pen, paint.pale_gold, "M0 -13L22 -25Q31 -22 32 -16Z")
  paint.dot(pen, "#c48f1c", point(8.0, -6.0), 2.4)
  paint.dot(pen, "#c48f1c", point(25.0, -8.0), 3.4)
  pen.restore()
}
