// The pigments, and the strokes that all of the drawings share.
import browser
import math { tau }
import ./layout { Point, origin, polar }

pub type Pen = CanvasRenderingContext2D

pub const ink = "#2e1d14"
pub const wet_ink = "#1f4694"
pub const pencil = "#b3a48c"
pub const vellum = "#f5e8c8"
pub const gold = "#d9a326"
pub const pale_gold = "#ffe596"
pub const vermilion = "#b8301f"
pub const rubric = "#c4140e"
pub const lapis = "#24479b"
pub const verdigris = "#2c7050"

// Begins drawing around a point. Follow it with `pen.restore()`.
pub fn enter(pen: Pen, center: Point, scale: F64 = 1.0, angle: F64 = 0.0) {
  pen.save()
  pen.translate(center.x, center.y)
  pen.rotate(angle)
  pen.scale(scale, scale)
}

pub fn oval(pen: Pen, color: Str, center: Point, across: F64, down: F64, angle: F64 = 0.0) {
  pen.fill_style = color
  pen.begin_path()
  pen.ellipse(center.x, center.y, across, down, angle, 0, tau)
  pen.fill()
}

pub fn dot(pen: Pen, color: Str, center: Point, radius: F64) {
  oval(pen, color, center, radius, radius)
}

// A path is written as it is in SVG.
pub fn fill(pen: Pen, color: Str, path: Str) {
  pen.fill_style = color
  pen.fill(Path2D(path))
}

pub fn stroke(pen: Pen, color: Str, thickness: F64, path: Str) {
  pen.stroke_style = color
  pen.line_width = thickness
  pen.stroke(Path2D(path))
}

pub fn flower(pen: Pen, color: Str, center: Point, radius: F64) {
  enter(pen, center, scale: radius, angle: center.y)
  for i in 0..5 { dot(pen, color, polar(0.6, F64(i) / 5.0), 0.4) }
  dot(pen, pale_gold, origin, 0.36)
  dot(pen, gold, origin, 0.2)
  pen.restore()
}

// Goes from 0 to 1 as `progress` does, but overshoots a little on the way.
pub fn spring(progress: F64) -> F64 {
  left = progress.clamp(0.0, 1.0) - 1.0
  1.0 + left * left * (3.0 * left + 2.0)
}
