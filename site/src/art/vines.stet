// A vine climbs each margin. Between them they have a bud for each print of the goal.
import browser
import math { pi }
import ./layout { Point, point, polar }
import ./paint { Pen }

// The left vine runs from the heading along the top, round the corner, and down the side.
const top_length = 190.0
const corner_radius = 36.0
const corner_length = corner_radius * pi / 2.0
const length = 800.0

// The point that's this far along the left vine, and this far to one side of it.
fn along(distance: F64, aside: F64) -> Point {
  sway = aside + 8.0 * (distance / 17.0).sin()
  corner = point(78.0, 96.0)
  turned = ((distance - top_length) / corner_length).clamp(0.0, 1.0)
  offset = polar(corner_radius + sway, 0.75 - turned / 4.0)
  corner
    .plus(offset.x, offset.y)
    .plus(max(top_length - distance, 0.0), max(distance - top_length - corner_length, 0.0))
}

// The right vine is the left one's mirror image.
fn enter_side(pen: Pen, is_right: Bool) {
  pen.save()
  if is_right { pen.transform(-1, 0, 0, 1, layout.width, 0) }
}

pub fn draw_stems(pen: Pen) {
  for is_right in [false, true] {
    enter_side(pen, is_right)
    points = List.filled_by(201, i => along(length * F64(i) / 200.0, 0.0))
    paint.stroke(pen, paint.verdigris, 2.0, "M" + points.map(at => "{at.x} {at.y}").join(" "))
    for i in 0..=44 { draw_leaf(pen, i) }
    pen.restore()
  }
}

fn draw_leaf(pen: Pen, index: Int) {
  distance = 18.0 * F64(index)
  side = if index % 2 == 0 { 1.0 } else { -1.0 }
  (base, tip) = (along(distance, 0.0), along(distance + 12.0, 15.0 * side))
  paint.dot(pen, paint.gold, along(distance + 8.0, -15.0 * side), 1.9)
  paint.enter(pen, base, angle: (tip.y - base.y).atan2(tip.x - base.x))
  paint.stroke(pen, paint.verdigris, 1.2, "M0 0H8")
  color = if index % 3 == 0 { paint.gold } else { "#5c8f57" }
  paint.fill(pen, color, "M7 0C5 -8 15 -7 23 0C15 7 5 8 7 0")
  pen.restore()
}

// The buds are numbered from the top, and alternate between the two vines.
fn bud_center(index: Int, goal: Int) -> Point {
  left = along(length * (F64(index / 2) + 0.5) / F64(goal.ceil_div(2)), 0.0)
  if index % 2 == 0 { left } else { point(layout.width - left.x, left.y) }
}

pub fn draw_buds(pen: Pen, goal: Int) {
  for index in 0..goal {
    paint.dot(pen, paint.verdigris, bud_center(index, goal), 7.0)
    paint.dot(pen, paint.vellum, bud_center(index, goal), 5.2)
  }
}

pub fn draw_flower(pen: Pen, index: Int, goal: Int, age: F64) {
  growth = paint.spring((age - 0.3) / 0.7)
  color = if index % 4 < 2 { paint.vermilion } else { paint.lapis }
  paint.flower(pen, paint.gold, bud_center(index, goal), 21.0 * growth)
  paint.flower(pen, color, bud_center(index, goal), 18.5 * growth)
}
