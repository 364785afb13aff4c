import ../helpers { expect_nothing_covered }
import ../rules/books { week_widths }
import ../rules/days { Day }
import ../rules/place { places }
import ./camera { position_of, table_height }
import ./crates { crates_scale }

// The displays of each single day, and those that a week can have.
fn every_shop() -> List<List<Width>> {
  Day.all.map(day => day.plan().widths) + [week_widths[..2].map(width => width), week_widths]
}

test "every orange is on the screen, and large enough to tap, on a desk or a phone" {
  (x, y) = each((1280.0, 590.0), (390.0, 640.0), (844.0, 290.0), (2560.0, 1200.0))
  widths = each(every_shop())
  layout = lay_out(Point { x, y }, widths)
  for display, camera in layout.cameras {
    expect camera.scale >= 11.0
    for place in places(widths[display]) {
      center = camera.on_screen(camera.flatten(position_of(place, widths[display])))
      expect camera.scale < center.x < x - camera.scale
      expect camera.scale < center.y < y - camera.scale
    }
  }
}

test "displays stand side by side on a wide screen, and one below another on a tall one" {
  wide = lay_out(Point { x: 1280.0, y: 590.0 }, [4, 5]).cameras
  expect wide[0].origin.y == wide[1].origin.y and wide[0].origin.x < wide[1].origin.x
  tall = lay_out(Point { x: 390.0, y: 640.0 }, [4, 5]).cameras
  expect tall[0].origin.x == tall[1].origin.x and tall[0].origin.y < tall[1].origin.y
}

test "every orange and barrel belongs to its own display, on a screen of any shape" {
  size = Point { x: each(320.0, 390.0, 768.0, 1280.0), y: each(220.0, 350.0, 600.0, 920.0) }
  widths = each(every_shop())
  layout = lay_out(size, widths)
  for display, camera in layout.cameras {
    expect layout.display_at(camera.on_screen(Point { y: table_height })) == display
    for place in places(widths[display]) {
      center = camera.flatten(position_of(place, widths[display]))
      for (x, y) in [(-1.0, 0.0), (1.0, 0.0), (0.0, -1.0), (0.0, 1.0)] {
        expect layout.display_at(camera.on_screen(center + Point { x, y })) == display
      }
    }
  }
}

test "on an upright phone, three displays use the sides, and are larger than in a column" {
  (x, y) = each((320.0, 270.0), (375.0, 377.0), (360.0, 464.0), (390.0, 604.0), (430.0, 750.0))
  (size, widths) = (Point { x, y }, each(Day.saturday.plan().widths, week_widths))
  column = in_a_column(Point { x, y: y - awning_height(size) - crates_height(size) }, widths)
  cameras = lay_out(size, widths).cameras
  expect cameras[0].scale > 1.15 * column[0].scale
  expect cameras[0].origin.x <= beside(widths[0]) * cameras[0].scale
  expect cameras[1].origin.x >= x - beside(widths[1]) * cameras[1].scale
}

test "on any upright screen, three full piles are whole, and clear of each other at every turn" {
  size = Point { x: each(320.0, 375.0, 430.0, 768.0), y: F64(each(3..=9)) * 100.0 }
  widths = each(Day.saturday.plan().widths, week_widths)
  layout = lay_out(size, widths)
  var drawn = List<(Size, Point)>()
  for display, fixed in layout.cameras {
    // The turns between rests are tried too. The others look the same as these.
    for quarter_turns in [0.0, 0.25, 0.5, 0.75] {
      camera = Camera { ..fixed, quarter_turns }
      for place in places(widths[display]) {
        center = camera.on_screen(camera.flatten(position_of(place, widths[display])))
        expect camera.scale < center.x < size.x - camera.scale
        expect awning_height(size) < center.y - camera.scale
        expect center.y + camera.scale < size.y - 6.0 * crates_scale(size)
        expect drawn.all(
          ((other, at)) => other == display or (at - center).length() > 2.0 * camera.scale
        )
        drawn.push((display, center))
      }
    }
  }
}

// Pictures of every shape that the smallest windows and larger ones leave, less a scroll bar.
fn every_picture() -> List<Point> {
  var sizes = List<Point>(), x = 305.0
  while x < 4000.0 {
    var y = if x < 625.0 { 245.0 } else { 154.0 }
    while y < 2200.0 {
      sizes.push(Point { x, y })
      y *= 1.05
    }

    x *= 1.05
  }

  sizes
}

test "in a picture of any shape, no plate covers an orange, a crate or another plate" {
  set_time_limit(120s)
  widths = each(every_shop())
  for size in every_picture() {
    layout = lay_out(size, widths)
    expect_nothing_covered(layout, layout.plates())
  }
}
