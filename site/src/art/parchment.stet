// The blank page: a sheet of vellum, ruled into squares.
import browser
import random { Rng }
import ../rules/grid { columns, lines }
import ./layout { height, point, square_size, width }
import ./paint { Pen }

pub fn draw(pen: Pen) {
  var rng = random.new(1445)
  pen.save()
  clip_to_rough_edge(pen, edit rng)
  (x, y) = (width / 2.0, height / 2.0)
  skin = pen.create_radial_gradient(x, y, 220, x, y, 640)
  skin.add_color_stop(0, paint.vellum)
  skin.add_color_stop(0.65, "#eedbb0")
  skin.add_color_stop(1, "#d5b67e")
  pen.fill_style = skin
  pen.fill_rect(0, 0, width, height)
  mottle(pen, edit rng)
  pen.restore()
  for line in 0..lines { rule_line(pen, line) }
}

fn clip_to_rough_edge(pen: Pen, edit rng: Rng) {
  corners = [
    point(5.0, 5.0),
    point(width - 8.0, 5.0),
    point(width - 8.0, height - 8.0),
    point(5.0, height - 8.0),
  ]
  pen.begin_path()
  for i, from in corners {
    for step in 0..40 {
      along = from.toward(corners[(i + 1) % 4], F64(step) / 40.0)
      pen.line_to(along.x + 3.0 * rng.float(), along.y + 3.0 * rng.float())
    }
  }

  pen.clip()
}

fn mottle(pen: Pen, edit rng: Rng) {
  for _ in 0..260 {
    center = point(width * rng.float(), height * rng.float())
    size = 15.0 + 60.0 * rng.float()
    paint.oval(pen, "rgb(160 115 50 / 0.012)", center, size, size * 0.6, angle: 3.0 * rng.float())
  }

  for _ in 0..900 {
    center = point(width * rng.float(), height * rng.float())
    paint.dot(pen, "rgb(110 70 30 / 0.1)", center, 0.3 + 0.7 * rng.float())
  }
}

fn rule_line(pen: Pen, line: Int) {
  first = layout.center_at(0.0, F64(line))
  (left, top) = (first.x - square_size / 2.0, first.y - square_size / 2.0)
  for column in 0..=columns {
    x = left + F64(column) * square_size
    paint.stroke(pen, "rgb(150 85 50 / 0.3)", 1.0, "M{x} {top}v{square_size}")
  }

  for y in [top, top + square_size] {
    paint.stroke(pen, "rgb(170 60 40 / 0.4)", 1.0, "M{left - 8.0} {y}H{width - left + 8.0}")
  }
}
