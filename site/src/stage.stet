// The canvas, and the loop that keeps it painted.
import browser
import ./game
import ./paint/picture { paint_shop }
import ./paint/shapes { Pen }
import ./scene/camera { Point }
import ./scene/layout { lay_out }

// A hidden tab gets no frames, so a longer gap than this many milliseconds counts as this long.
const longest_frame = 250.0

// Gives the canvas one pixel for each of the screen's, and returns its size in CSS pixels.
fn fit(canvas: HTMLCanvasElement, pen: Pen) -> Point {
  size = Point { x: F64(max(canvas.client_width, 1)), y: F64(max(canvas.client_height, 1)) }
  ratio = min(window.device_pixel_ratio, 2.0)
  width = (size.x * ratio).round().to_int_clamped(1, 8000)
  height = (size.y * ratio).round().to_int_clamped(1, 8000)
  if canvas.width != width { canvas.width = width }
  if canvas.height != height { canvas.height = height }
  pen.set_transform(F64(width) / size.x, 0, 0, F64(height) / size.y, 0, 0)
  size
}

fn animate(canvas: HTMLCanvasElement) {
  pen = canvas.get_context("2d") else return
  var last_frame = await Window.next_frame()
  loop {
    now = await Window.next_frame()
    game.pass_time(min(now - last_frame, longest_frame) / 1000.0)
    last_frame = now
    size = fit(canvas, pen)
    paint_shop(pen, lay_out(size, game.shop.plan.widths), game.shop, game.motion)
  }
}

pub view Stage() {
  <div class="stage">
    <canvas role="img" aria-label="The shop" on.mount={await animate(element)}></canvas>
  </div>
}
