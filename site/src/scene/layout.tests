import ../rules/days { Day }
import ../rules/place { places }
import ./camera { position_of }

test "every orange is on the screen, and large enough to tap, on a desk or a phone" {
  (x, y) = each((1280.0, 590.0), (390.0, 640.0), (844.0, 290.0), (2560.0, 1200.0))
  widths = each(Day.all).plan().widths
  layout = lay_out(Point { x, y }, widths)
  for display, camera in layout.cameras {
    expect camera.scale >= 11.0
    for place in places(widths[display]) {
      center = camera.on_screen(camera.flatten(position_of(place, widths[display])))
      expect camera.scale < center.x < x - camera.scale
      expect camera.scale < center.y < y - camera.scale
    }
  }
}

test "displays stand side by side on a wide screen, and one below another on a tall one" {
  wide = lay_out(Point { x: 1280.0, y: 590.0 }, [4, 5]).cameras
  expect wide[0].origin.y == wide[1].origin.y and wide[0].origin.x < wide[1].origin.x
  tall = lay_out(Point { x: 390.0, y: 640.0 }, [4, 5]).cameras
  expect tall[0].origin.x == tall[1].origin.x and tall[0].origin.y < tall[1].origin.y
}

test "every orange and barrel belongs to its own display, on a screen of any shape" {
  size = Point { x: each(320.0, 390.0, 768.0, 1280.0), y: each(220.0, 350.0, 600.0, 920.0) }
  widths = each(Day.all).plan().widths
  layout = lay_out(size, widths)
  for display, camera in layout.cameras {
    expect layout.display_at(camera.on_screen(Point { y: table_height })) == display
    for place in places(widths[display]) {
      center = camera.flatten(position_of(place, widths[display]))
      for (x, y) in [(-1.0, 0.0), (1.0, 0.0), (0.0, -1.0), (0.0, 1.0)] {
        expect layout.display_at(camera.on_screen(center + Point { x, y })) == display
      }
    }
  }
}
