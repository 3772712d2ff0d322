// A print in each of its three states. These are drawn around the center of their square, and
// `age` is the seconds since the print came to be in that state.
import browser
import math { tau }
import random
import ../rules/grid { Print }
import ./layout { center_of, origin, point, polar }
import ./paint { Pen }
import ./script

const pad =
  "M0 -11C12 -11 13 -2 17 6C22 17 13 23 6 21Q0 20 -6 21C-13 23 -22 17 -17 6C-13 -2 -12 -11 0 -11"

const panel_colors: List<Text> = [paint.lapis, paint.vermilion, paint.verdigris, "#6b2d72"]

pub fn draw_paw(pen: Pen, color: Str) {
  paint.fill(pen, color, pad)
  for side in [-1.0, 1.0] {
    paint.oval(pen, color, point(6.5 * side, -19.0), 5.0, 6.8, angle: 0.2 * side)
    paint.oval(pen, color, point(18.0 * side, -10.0), 4.4, 6.2, angle: 0.5 * side)
  }
}

pub fn draw_waiting(pen: Pen, color: Str, print: Print, age: F64) {
  claim before script.draw_letter(letter: shown) { shown == print.capital() }

  tilt = F64(print.square * 7 % 5 - 2) * 0.07
  paint.enter(pen, center_of(print.square), scale: paint.spring(age / 0.25), angle: tilt)
  draw_paw(pen, color)
  script.draw_letter(pen, "#fff6dc", print.capital(), point(0.0, 5.5), 33.0)
  pen.restore()
}

pub fn draw_capital(pen: Pen, print: Print, age: F64) {
  claim before script.draw_letter(letter: shown) { shown == print.capital() }

  color = panel_colors[print.square % panel_colors.size]
  paint.enter(pen, center_of(print.square), scale: paint.spring(age / 0.45))
  for turn in [0.0, 0.5] {
    draw_sprig(pen, color, turn * tau, paint.spring((age - 0.25) / 0.6))
  }

  paint.fill(pen, paint.gold, "M-23 -24H23V24H-23Z")
  paint.stroke(pen, "#6d4a10", 0.9, "M-23 -24H23V24H-23Z")
  paint.fill(
    pen,
    color,
    "M-16 -21H16Q16 -17 20 -17V17Q16 17 16 21H-16Q-16 17 -20 17V-17Q-16 -17 -16 -21",
  )
  for i in 0..20 {
    paint.dot(pen, "rgb(255 255 255 / 0.4)", polar(18.0, F64(i) / 20.0), 0.7)
  }

  letter = print.capital()
  script.draw_letter(pen, "rgb(0 0 0 / 0.5)", letter, point(1.0, 1.2), 44.0, weight: 16.0)
  script.draw_letter(pen, paint.pale_gold, letter, origin, 44.0, weight: 16.0)
  if age < 1.0 { draw_gold_dust(pen, age) }
  pen.restore()
}

// A sprig grows from the top of a capital, into the gap between two lines.
fn draw_sprig(pen: Pen, color: Str, angle: F64, growth: F64) {
  paint.enter(pen, origin, angle: angle)
  pen.translate(0, -24)
  pen.scale(growth, growth)
  for side in [-1.0, 1.0] {
    paint.stroke(
      pen,
      paint.verdigris,
      1.2,
      "M0 0Q{8.0 * side} -10 {16.0 * side} -5T{30.0 * side} -6",
    )
    paint.oval(pen, paint.verdigris, point(17.0 * side, -8.0), 4.5, 1.9, angle: -0.6 * side)
    paint.flower(pen, color, point(31.0 * side, -6.5), 5.0)
  }

  paint.dot(pen, paint.gold, point(0.0, -5.0), 2.6)
  pen.restore()
}

fn draw_gold_dust(pen: Pen, age: F64) {
  for i in 0..18 {
    distance = 26.0 + F64(30 + i % 3 * 16) * age.sqrt()
    paint.dot(pen, paint.gold, polar(distance, F64(i) / 18.0), 3.6 * (1.0 - age))
  }
}

pub fn draw_blot(pen: Pen, print: Print, age: F64) {
  var rng = random.new(print.square)
  color = "#4a3629"
  paint.enter(pen, center_of(print.square), scale: 0.6 + 0.4 * paint.spring(age / 0.4))
  paint.dot(pen, color, origin, 16.0)
  for i in 0..9 {
    turn = (F64(i) + rng.float()) / 9.0
    lobe = polar(11.0 + 6.0 * rng.float(), turn)
    paint.oval(pen, color, lobe, 8.0, 2.5 + 4.5 * rng.float(), angle: turn * tau)
    paint.dot(pen, color, polar(25.0 + 6.0 * rng.float(), turn), 0.4 + 1.8 * rng.float())
  }

  pen.restore()
}
