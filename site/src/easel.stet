// The canvas, and the loop that keeps it painted.
import browser
import ./art/layout
import ./art/paint { Pen }
import ./art/scene
import ./game

pub view Easel() {
  <canvas
    id="manuscript"
    role="img"
    aria-label="The manuscript. A transcript follows."
    on.mount={await animate(element)}
  ></canvas>
}

fn animate(canvas: HTMLCanvasElement) {
  pen = canvas.get_context("2d") else return

  // The blank page takes a while to paint, so it's kept on a canvas of its own.
  blank = document.create_element("canvas")
  blank_pen = blank.get_context("2d") else return
  var last_frame = await Window.next_frame(), width = 0.0
  loop {
    now = await Window.next_frame()

    // A hidden tab gets no frames, so a long gap counts as a short one.
    game.advance(min(now - last_frame, 250.0) / 1000.0)
    last_frame = now
    pixels = max(F64(canvas.client_width) * window.device_pixel_ratio, layout.width)
    if pixels != width {
      width = pixels
      resize(pen, width)
      resize(blank_pen, width)
      scene.draw_backdrop(blank_pen)
    }

    pen.clear_rect(0, 0, layout.width, layout.height)
    pen.draw_image(blank, 0, 0, layout.width, layout.height)
    scene.draw(pen)
  }
}

fn resize(pen: Pen, width: F64) {
  scale = width / layout.width
  pen.canvas.width = width.round().to_int_clamped(1, 16_000)
  pen.canvas.height = (layout.height * scale).round().to_int_clamped(1, 16_000)
  pen.scale(scale, scale)
  pen.line_cap = :round
  pen.line_join = :round
}

pub fn save_picture() {
  name = "the-hour-of-{game.folio.name}.png"
  canvas = document.element("canvas#manuscript")
  picture = await canvas.blob("image/png") else return
  Files.download(File([picture], name, type: "image/png"))
}
