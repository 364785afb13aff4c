import test_tabs { BrowserTab, css, role, wait }
import ./helpers {
  build_pyramid, open_shop, open_week, picture_of, pixel_of, pixel_of_crate, point_to, press_at,
  press_place, wedges,
}
import ./rules/days { Day }
import ./scene/layout { lay_out }

with test_tabs

// Returns where the top orange is, which the mouse is left on.
fn finish_pile(tab: BrowserTab, day: Day, display: Size) -> Point {
  widths = day.plan().widths
  build_pyramid(tab, widths: widths, display: display)
  pixel_of(tab, (widths[display] - 1, 0, 0), widths: widths, display: display)
}

// Looks round the aim for the label's white letters, and then for their dark outline at the edges.
fn expect_whole_label(tab: BrowserTab, day: Day, aim: Point) {
  wait(200ms)
  canvas = tab.bounding_box(css("canvas"))
  plates = tab.bounding_boxes(css(".plate"))
  ring = lay_out(picture_of(tab), day.plan().widths).cameras[0].scale + 4.0
  var letters = 0
  for down in -48..=48 by 3 {
    y = aim.y.round() + F64(down)
    if y < 0.0 { continue }
    for across in -30..=30 by 2 {
      x = aim.x + F64(across)
      color = tab.color_at(css("canvas"), x, y)
      if color.b < 250 or (Point { x, y } - aim).length() < ring { continue }
      letters += 1
      expect not plates.any(plate => {
        0.0 <= canvas.x + x - plate.x <= plate.width
          and 0.0 <= canvas.y + y - plate.y <= plate.height
      })
    }

    for x in [0.0, canvas.width - 1.0] {
      color = tab.color_at(css("canvas"), x, y)
      expect (color.r, color.g, color.b) != (43, 29, 22)
    }
  }

  expect letters >= 15
}

test "on a small phone, the label over the last pile's top orange can be read" {
  set_time_limit(120s)
  tab = open_shop(day: :saturday, window: (375, 553))
  expect_whole_label(tab, :saturday, finish_pile(tab, :saturday, 2))
}

test "on any phone, the label is whole at the top of a pile" {
  set_time_limit(120s)
  (day, display) = each((Day.friday, 1), (Day.saturday, 1), (Day.saturday, 2))
  (width, height) = each((320, 480), (390, 780), (667, 375))
  tab = open_shop(day: day, window: (width, height))
  expect_whole_label(tab, day, finish_pile(tab, day, display))
}

test "on any phone, the longest label is whole at the far left and the far right" {
  set_time_limit(120s)
  (day, width, height) = each((Day.tuesday, 320, 568), (Day.saturday, 568, 320))
  widths = day.plan().widths
  last = widths.size - 1
  (display, row, column) = each((0, widths[0] - 1, 0), (last, 0, widths[last] - 1))
  tab = open_shop(day: day, window: (width, height))

  // A click wedges a corner, whose label is then "Take the wedge back".
  corner = pixel_of(tab, (0, row, column), widths: widths, display: display)
  press_at(tab, corner)
  expect_whole_label(tab, day, corner)
}

// Whether there are white letters above a point on the crates.
fn has_label(tab: BrowserTab, aim: Point) -> Bool {
  wait(200ms)
  row = List.filled_by(30, step => tab.color_at(css("canvas"), aim.x - F64(step), aim.y - 24.0))
  row.any(color => color.b >= 250)
}

test "the crates are labeled just while they're aimed at, and would take an orange back" {
  set_time_limit(120s)
  tab = open_week()
  crate = pixel_of_crate(tab, 2)
  point_to(tab, crate)
  expect not has_label(tab, crate)
  press_place(tab, (1, 1, 1))
  point_to(tab, crate)
  expect has_label(tab, crate)
  tab.press("s")
  expect not has_label(tab, crate)
  tab.click(css("#buy"))
  point_to(tab, crate)
  expect not has_label(tab, crate)
}

// Where the orange is that starts as the front corner of one of Saturday's displays.
fn corner_of(tab: BrowserTab, display: Size, turns: Int) -> Point {
  widths = Day.saturday.plan().widths
  last = widths[display] - 1
  pixel_of(tab, (0, last, last), widths: widths, display: display, turns: F64(turns))
}

fn wedge_corners(tab: BrowserTab, by_touch: Bool) {
  for display, left in ["2", "1", "0"] {
    press_at(tab, corner_of(tab, display, 0), by_touch: by_touch)
    expect wedges(tab) == left
  }
}

// Each corner's pale wedge shows only where its display's turns to the left have put it.
fn expect_turns(tab: BrowserTab, turns: [Int]) {
  wait(400ms)
  for display in 0..3 {
    corner = corner_of(tab, display, turns[display])
    expect tab.color_at(css("canvas"), corner.x - 0.5, corner.y + 4.0).b > 120
  }
}

test "on a small screen, each front corner can be wedged, and each arrow turns its own display" {
  set_time_limit(120s)
  (width, height) = each((640, 280), (740, 304), (320, 454))
  by_touch = each(false, true)
  tab = open_shop(day: :saturday, window: (width, height))
  wedge_corners(tab, by_touch)
  var turns = [0, 0, 0]
  for (side, turn) in [("left", 1), ("right", 0)] {
    for display in 0..3 {
      arrow = "Turn display {display + 1} {side}"
      if by_touch { tab.tap(arrow) } else { tab.click(arrow) }
      turns[display] = turn
      expect_turns(tab, turns)
    }
  }
}

test "a tap that just misses an arrow turns its display, but a click there or a wider miss doesn't" {
  set_time_limit(120s)
  (side, turn, outward) = each(("left", 1, -1.0), ("right", -1, 1.0))
  tab = open_shop(day: :saturday, window: (640, 280))
  wedge_corners(tab, true)
  canvas = tab.bounding_box(css("canvas"))
  arrow = tab.bounding_box("Turn display 3 {side}")
  for (miss, by_touch, turns) in [(12.0, false, 0), (22.0, true, 0), (12.0, true, turn)] {
    x = arrow.x + arrow.width / 2.0 + outward * (arrow.width / 2.0 + miss)
    press_at(tab, Point { x, y: arrow.y + arrow.height / 2.0 - canvas.y }, by_touch: by_touch)
    expect_turns(tab, [0, 0, turns])
  }
}

test "A and D turn the display whose plate the mouse is on, until the keys aim elsewhere" {
  set_time_limit(120s)
  tab = open_shop(day: :saturday, window: (1100, 720))
  wedge_corners(tab, false)
  tab.hover("Turn display 1 left")
  tab.press("a")
  expect_turns(tab, [1, 0, 0])
  tab.hover(css(".plate:nth-of-type(3) span", text: "2 high"))
  tab.press("d")
  expect_turns(tab, [1, 0, -1])

  // One turn would hide the wedge round the back.
  for key in ["s", "a", "a"] { tab.press(key) }
  expect_turns(tab, [3, 0, -1])
}

test "anywhere on any plate, the mouse or the keys choose the display, whichever moved last" {
  set_time_limit(120s)
  (width, height) = each((640, 280), (390, 700))
  display = each(0..3)
  tab = open_shop(day: :saturday, window: (width, height))
  wedge_corners(tab, false)
  plate = css(".plate:nth-of-type({display + 1})")
  box = tab.bounding_box(plate)
  for (across, down) in [(0.1, 0.5), (0.5, 0.5), (0.9, 0.5), (0.5, 0.04)] {
    var turns = [0, 0, 0]

    // S aims at the first display, and the mouse then moves, though it may not leave its plate.
    tab.press("s")
    tab.point_at(plate, across * box.width, down * box.height)
    tab.press("a")
    turns[display] += 1
    for key in ["s", "d"] { tab.press(key) }
    turns[0] -= 1
    expect_turns(tab, turns)

    tab.press("a")
    tab.point_at(plate, across * box.width + 1.0, down * box.height)
    tab.press("d")
    expect_turns(tab, [0, 0, 0])
  }
}

test "a plate is forgotten once the mouse has left it, or its day is over" {
  set_time_limit(120s)
  tab = open_shop(day: :saturday, window: (1100, 720))
  wedge_corners(tab, false)
  for target in ["Turn display 3 left", css("#takings")] { tab.hover(target) }
  tab.press("a")
  expect_turns(tab, [0, 1, 0])

  tab.hover("Turn display 3 left")
  tab.press("p")
  for label in ["Give up", "Open the shop"] { tab.press_in(label, "enter") }
  wait(400ms)
  tab.press("a")
  wait(600ms)
  press_place(tab, (1, 3, 0), turns: 1.0)
  expect tab.has_text(css(".advice"), "You're holding an orange") and tab.count(role(:alert)) == 0
}
