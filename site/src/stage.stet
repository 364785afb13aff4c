// The canvas, and the loop that keeps it painted.
import browser
import icons { Icon }
import ./controls
import ./game
import ./paint/marks { paint_label }
import ./paint/picture { paint_guides, paint_held, paint_replay, paint_shop }
import ./paint/shapes { Pen }
import ./receipt { ReplayCaption }
import ./rules/grocer { move_at, orange_to_put_back }
import ./rules/sight { Side }
import ./scene/camera { Point }
import ./scene/crates { crates_scale }
import ./scene/plates { arrow_width, fingertip_radius, plate_font_size, rim_width }

// A hidden tab gets no frames, so a longer gap than this many milliseconds counts as this long.
const longest_frame = 250.0

// Gives the canvas one pixel for each of the screen's, and returns its size in CSS pixels.
fn fit(canvas: HTMLCanvasElement, pen: Pen) -> Point {
  size = Point { x: F64(max(canvas.client_width, 1)), y: F64(max(canvas.client_height, 1)) }
  ratio = min(window.device_pixel_ratio, 2.0)
  width = (size.x * ratio).round().to_int_clamped(1, 8000)
  height = (size.y * ratio).round().to_int_clamped(1, 8000)
  if canvas.width != width { canvas.width = width }
  if canvas.height != height { canvas.height = height }
  pen.set_transform(F64(width) / size.x, 0, 0, F64(height) / size.y, 0, 0)
  size
}

fn animate(canvas: HTMLCanvasElement) {
  // A browser slides a finger's tap onto a button nearby, unless what's under it listens for
  // clicks.
  canvas.on_click(_ => {})

  pen = canvas.get_context("2d") else return
  var last_frame = await Window.next_frame()
  loop {
    now = await Window.next_frame()
    game.pass_time(min(now - last_frame, longest_frame) / 1000.0)
    last_frame = now
    controls.resize(fit(canvas, pen))
    paint(pen)
  }
}

fn paint(pen: Pen) {
  if game.replay is some(replay) { return paint_replay(pen, controls.layout.size, replay) }
  paint_shop(pen, controls.layout, game.shop, game.motion)
  if game.phase != :playing { return }

  targets = controls.targets()
  aim = controls.aimed_at(targets)
  paint_guides(pen, targets, aim, game.motion)
  paint_held(pen, controls.layout, game.shop, controls.pointer())

  // The label goes on last, so that nothing is painted over it.
  (size, plates) = (controls.layout.size, controls.layout.plates())
  if aim is some(target) {
    move = move_at(game.shop.stock, target.spot) catch _ { return }
    paint_label(pen, move.label, target.at, target.scale, size, plates)
  } else if controls.point_on_crates(targets) is some(point) {
    _ = orange_to_put_back(game.shop.stock) catch _ { return }
    paint_label(pen, "Put it back", point, crates_scale(size), size, plates)
  }
}

pub view Stage() {
  <div class="stage">
    if game.is_closed { <ReplayCaption/> }
    <canvas
      role="img"
      aria-label="The shop"
      on.mount={await animate(element)}
      on.pointerdown={controls.press(event)}
      on.pointermove={controls.move(event)}
      on.pointerup={controls.lift(event)}
      on.pointercancel={controls.cancel(event)}
      on.pointerleave={controls.leave()}
    ></canvas>
    if game.is_trading {
      for display in 0..game.shop.displays.size { <Plate display={display}/> }
    }
  </div>
}

// The plate on a display's barrel, with the pile's height between the buttons that turn it.
view Plate(display: Size) {
  plate = controls.layout.plates()[display]
  pile = game.shop.stock.piles[display]

  <div
    class="plate"
    style.left="{plate.center.x}px"
    style.top="{plate.center.y}px"
    style.width="{plate.size.x}px"
    style.height="{plate.size.y}px"
    style.font-size="{plate_font_size(controls.layout.cameras[display].scale)}px"
    style.--arrow-width="{arrow_width}px"
    style.--rim-width="{rim_width}px"
    style.--fingertip-radius="{fingertip_radius}px"
    on.pointerenter={controls.enter_plate(display)}
    on.pointermove={controls.move_on_plate()}
    on.pointerleave={controls.leave_plate()}
  >
    <TurnButton display={display} toward={:left}/>
    <span>"{pile.height()} high"</span>
    <TurnButton display={display} toward={:right}/>
  </div>
}

view TurnButton(display: Size, toward: Side) {
  <button
    aria-label="Turn display {display + 1} {toward.name}"
    on.click={game.ask(:turn(display, toward))}
  >
    <Icon name={if toward == :left { icons.undo_2 } else { icons.redo_2 }}/>
  </button>
}
