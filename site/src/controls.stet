// Turns the player's pointer and keys into moves.
import extra/gestures
import ./game
import ./rules/sight { Side }
import ./rules/stock { Spot }
import ./scene/camera { Point }
import ./scene/layout { lay_out }
import ./scene/targets {
  Click, Target, center_of, click_at, locate, most_pressing, reachable, target_near, target_toward,
}

// A drag of this many orange radii turns a display by a quarter.
const drag_for_a_turn = 3.0

// A press on a hollow stacks in each one that the pointer goes on to cross. A press anywhere else
// is either a tap on what was under it, or a drag that turns the nearest display.
type Gesture = sweeping | pressing(display: Size, click: Click?, dragged: F64)

var stage_size = Point { x: 1.0, y: 1.0 }
var pointers = gestures.Pointers.new()
var under_way = Map<Int, Gesture>()

// The player aims with the mouse or with the keys, whichever moved last. The keys aim at a spot and
// not at a pixel, since the picture may move before Space is pressed.
var hover: Point? = none
var cursor: Spot? = none

// The display whose plate the mouse is on. It's then off the picture, and aims at no spot.
var hovered_plate: Size? = none

pub live layout = lay_out(@stage_size, game.shop.plan.widths)
pub live spots = reachable(game.shop)

// A press doesn't carry over a pause, or into another day, where its display may not exist.
task drop_gestures {
  restart on game.phase

  @under_way = Map()
}

// Nor does an aim carry over into another day, or onto a display that starting over took away.
task drop_aim {
  restart on game.is_trading, game.shop.displays.size

  @cursor = none
  @hovered_plate = none
}

pub fn resize(size: Point) {
  if size != @stage_size { @stage_size = size }
}

pub fn targets() -> List<Target> { locate(@spots, game.shop, game.motion, @layout) }

pub fn pointer() -> Point? {
  spot = @cursor else return @hover
  center_of(spot, game.shop, game.motion, @layout)
}

pub fn aimed_at(all: [Target]) -> Target? {
  spot = @cursor else return target_near(all, try @hover)
  all.first_where(target => target.spot == spot)
}

// Where the mouse or a finger is, if a click there would go to the crates.
pub fn point_on_crates(all: [Target]) -> Point? {
  if @cursor is none and click_at(all, @layout, try @hover) == some(:crates) {
    @hover
  } else {
    none
  }
}

fn point_of(event: PointerEvent) -> Point { Point { x: event.x, y: event.y } }

fn click_of(event: PointerEvent) -> Click? {
  click_at(targets(), @layout, point_of(event), by_touch: event.touch)
}

fn point_with(event: PointerEvent) {
  @hover = point_of(event)
  @cursor = none
}

pub fn press(event: PointerEvent) {
  if event.button != 0 or game.phase != :playing { return }
  @pointers.press(event)
  point_with(event)
  if aimed_at(targets()) is some(gap) and gap.kind is :hole | :wedged_hole | :hollow {
    game.ask(:act(gap.spot))
    @under_way[event.id] = :sweeping
  } else {
    @under_way[event.id] = :pressing(@layout.display_at(point_of(event)), click_of(event), 0.0)
  }
}

pub fn move(event: PointerEvent) {
  point_with(event)
  motion = @pointers.move(event) else return
  match @under_way.get(event.id) {
    some(:sweeping) => sweep(point_of(event))
    some(:pressing(display, click, dragged)) =>
      @under_way[event.id] = drag(display, click, dragged + motion.dx)
    none => {}
  }
}

// A sweep has to pass close to a hollow's middle, so that a shaky click stacks only one orange.
fn sweep(point: Point) {
  target = aimed_at(targets()) else return
  if target.kind == :hollow and (target.at - point).length() < 0.55 * target.scale {
    game.ask(:act(target.spot))
  }
}

// Once a press has turned its display, it's no longer a click on anything.
fn drag(display: Size, click: Click?, pixels: F64) -> Gesture {
  if pixels.abs() < drag_for_a_turn * @layout.cameras[display].scale {
    return :pressing(display, click, pixels)
  }

  game.ask(:turn(display, if pixels < 0.0 { :left } else { :right }))
  :pressing(display, none, 0.0)
}

// A hurried click often slides a little, so it counts as long as it ends on the same thing.
pub fn lift(event: PointerEvent) {
  is_tap = @pointers.lift(event)
  if @under_way.swap_remove(event.id) is some(:pressing(_, some(click), _))
      and (is_tap or click_of(event) == click) {
    match click {
      :spot(spot) => game.ask(:act(spot))
      :crates => game.ask(:put_back)
      :arrow(display, toward) => game.ask(:turn(display, toward))
    }
  }

  if event.touch { @hover = none }
}

pub fn cancel(event: PointerEvent) {
  @pointers.cancel(event)
  _ = @under_way.swap_remove(event.id)
  @hover = none
}

pub fn leave() { @hover = none }

// A plate may come under a mouse that's at rest, which doesn't take the aim from the keys.
pub fn enter_plate(display: Size) { @hovered_plate = display }
pub fn move_on_plate() { @cursor = none }
pub fn leave_plate() { @hovered_plate = none }

// The rest of these are for the keyboard.

pub fn step(direction: Point) {
  from = pointer() else return jump()
  if target_toward(targets(), from, direction) is some(next) { @cursor = next.spot }
}

pub fn jump() {
  all = targets()
  if most_pressing(all, aimed_at(all)?.spot) is some(next) { @cursor = next.spot }
}

pub fn act() {
  if aimed_at(targets()) is some(target) { game.ask(:act(target.spot)) } else { jump() }
}

pub fn turn(toward: Side) {
  spot = @cursor else aimed_at(targets())?.spot
  display = spot?.display else @hovered_plate else @layout.display_at(@hover else @stage_size / 2.0)
  game.ask(:turn(display, toward))
}
