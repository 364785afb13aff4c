// The canvas, and the loop that keeps it painted.
import browser
import ./paint/picture { paint_shop }
import ./paint/shapes { Pen }
import ./rules/shop { Shop }
import ./scene/camera { Point }
import ./scene/layout { lay_out }

var shop = Shop(:wednesday, 1)

// Gives the canvas one pixel for each of the screen's, and returns its size in CSS pixels.
fn fit(canvas: HTMLCanvasElement, pen: Pen) -> Point {
  size = Point { x: F64(max(canvas.client_width, 1)), y: F64(max(canvas.client_height, 1)) }
  ratio = min(window.device_pixel_ratio, 2.0)
  width = (size.x * ratio).round().to_int_clamped(1, 8000)
  height = (size.y * ratio).round().to_int_clamped(1, 8000)
  if canvas.width != width { canvas.width = width }
  if canvas.height != height { canvas.height = height }
  pen.set_transform(F64(width) / size.x, 0, 0, F64(height) / size.y, 0, 0)
  size
}

fn animate(canvas: HTMLCanvasElement) {
  pen = canvas.get_context("2d") else return
  loop {
    _ = await Window.next_frame()
    size = fit(canvas, pen)
    paint_shop(pen, lay_out(size, @shop.plan.widths), @shop)
  }
}

pub view Stage() {
  <div class="stage">
    <canvas role="img" aria-label="The shop" on.mount={await animate(element)}></canvas>
  </div>
}
