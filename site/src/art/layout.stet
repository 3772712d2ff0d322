// Where things are in the picture, whose units don't depend on the size of the screen.
import math { tau }
import ../rules/grid { column_of, columns, line_of }

pub const width = 1000.0
pub const height = 700.0
pub const square_size = 46.0

const line_spacing = 60.0
const left = (width - square_size * F64(columns)) / 2.0
const top = 118.0

pub data Point { x: F64, y: F64 }

pub fn point(x: F64, y: F64) -> Point { Point { x, y } }

pub fn center_at(column: F64, line: F64) -> Point {
  point(left + (column + 0.5) * square_size, top + line * line_spacing + square_size / 2.0)
}

pub fn center_of(square: Int) -> Point { center_at(F64(column_of(square)), F64(line_of(square))) }

pub fn Point.plus(self, x: F64, y: F64) -> Point { point(@x + x, @y + y) }

// The point that's this share of the way to another.
pub fn Point.toward(self, other: Point, share: F64) -> Point {
  point(@x + (other.x - @x) * share, @y + (other.y - @y) * share)
}

pub const origin = point(0.0, 0.0)

// A point on a circle round the origin. `turn` goes from 0 to 1.
pub fn polar(radius: F64, turn: F64) -> Point {
  point(radius * (turn * tau).cos(), radius * (turn * tau).sin())
}
