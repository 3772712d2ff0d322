// The canvas, and the loop that keeps it painted.
import browser
import ./art/layout
import ./art/paint { Pen }
import ./art/scene
import ./game

pub view Easel() {
  <canvas
    id="manuscript"
    role="img"
    aria-label="The manuscript. A transcript follows."
    on.mount={await animate(element)}
  ></canvas>
}

// A full page is too slow to paint on every frame, so its still parts are kept on hidden canvases.
type Layers { blank: Pen, dry: Pen, shown: Pen, width: F64 = 0.0, painted: scene.DryInk? = none }

// After its graphics restart, a browser gives each canvas back blank, and with a new pen.
var is_wiped = false

fn animate(canvas: HTMLCanvasElement) {
  var layers = Layers { blank: hidden_pen(), dry: hidden_pen(), shown: pen_for(canvas) }
  for pen in layers.pens() { pen.canvas.on_contextrestored(_ => @is_wiped = true) }
  var last_frame = await Window.next_frame()
  loop {
    now = await Window.next_frame()

    // A hidden tab gets no frames, so a long gap counts as a short one.
    if not is_covered() { game.advance(min(now - last_frame, 250.0) / 1000.0) }
    last_frame = now
    width = max(F64(canvas.client_width) * window.device_pixel_ratio, layout.width)
    if @is_wiped or width != layers.width { layers.start_over(width) }
    @is_wiped = false
    layers.draw()
  }
}

// The game stands still behind a dialog.
fn is_covered() -> Bool { document.query_selector("dialog[open]") is not none }

fn pen_for(canvas: HTMLCanvasElement) -> Pen {
  canvas.get_context("2d") else panic("this browser has no 2D canvas")
}

fn hidden_pen() -> Pen { pen_for(document.create_element("canvas")) }

fn Layers.pens(self) -> List<Pen> { [@blank, @dry, @shown] }

fn Layers.start_over(edit self, width: F64) {
  @width = width
  @painted = none
  for pen in @pens() { resize(pen, width) }
  scene.draw_backdrop(@blank)
}

fn Layers.draw(edit self) {
  ink = scene.dry_ink()
  if @painted != ink {
    copy_picture(@blank, @dry)
    scene.draw_dry(@dry, ink)
    @painted = ink
  }

  copy_picture(@dry, @shown)
  scene.draw_wet(@shown)
}

fn copy_picture(from: Pen, to: Pen) {
  to.save()
  to.reset_transform()
  to.clear_rect(0, 0, to.canvas.width, to.canvas.height)
  to.draw_image(from.canvas, 0, 0)
  to.restore()
}

fn resize(pen: Pen, width: F64) {
  scale = width / layout.width
  pen.canvas.width = width.round().to_int_clamped(1, 16_000)
  pen.canvas.height = (layout.height * scale).round().to_int_clamped(1, 16_000)
  pen.scale(scale, scale)
  pen.line_cap = :round
  pen.line_join = :round
}

// The picture is painted afresh, since the browser may have taken away the canvas that's shown. A
// finished page has no numbers in its squares, which are all that would need a canvas on screen.
pub fn save_picture() {
  name = "the-hour-of-{game.folio.name}.png"
  pen = hidden_pen()
  resize(pen, F64(document.element("canvas#manuscript").width))
  scene.draw_backdrop(pen)
  scene.draw_dry(pen, scene.dry_ink())
  scene.draw_wet(pen)
  picture = await pen.canvas.blob("image/png") else return
  Files.download(File([picture], name, type: "image/png"))
}
