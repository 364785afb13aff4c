import test_tabs { BoundingBox, BrowserTab, becomes_true, css, role, wait }
import ./helpers {
  build_pyramid, carry_on_from, clear_display, idle_through_day, is_peel, ledger, open_page,
  open_shop, picture_of, pixel_in, press_place, shows_fruit, text_of, windows,
}
import ./rules/helpers as rule_helpers { morning_of }
import ./rules/shop { Avalanche, Shop }
import ./scene/camera { Camera, Point, position_of }
import ./scene/replay { Replay }
import ./scene/replay_layout { lay_out_replay }

with test_tabs

// Whether the replay of Monday's display shows orange peel in a place.
fn replay_shows(tab: BrowserTab, place: (Int, Int, Int), turns: F64 = 0.0) -> Bool {
  is_peel(tab, pixel_in(lay_out_replay(picture_of(tab), 5), 0, place, turns))
}

test "closing time adds up the day, replays its best avalanche, and lets it be played again" {
  set_time_limit(240s)
  tab = open_shop()
  build_pyramid(tab)
  expect becomes_true(80s, () => tab.is_visible("Monday, closing time"))
  expect tab.texts(css("#sales dt"))
    == ["8 prime at 60¢", "3 good at 40¢", "0 tired at 25¢", "Takings"]
  expect text_of(tab, "#sales dd") == "$4.80 $1.20 $0.00 $6.00"
  expect tab.is_visible(role(:img, "1 of 3 stars")) and tab.is_visible("That pays the rent.")

  // There were 41 on display and five crates of 12. Ten were left when the last three came.
  expect text_of(tab, "#stocktake dd") == "11 20 36 24 0 10 101"
  expect text_of(tab, ".caption strong") == "Best avalanche: 8 oranges"
  expect tab.has_text(css(".caption"), "Courtesy of a regular, 0:08 into the day")

  // An orange on the skyline of the face that fell is there, and then gone, and then back.
  wait(600ms)
  expect replay_shows(tab, (2, 0, 2))
  wait(6s)
  expect not replay_shows(tab, (2, 0, 2)) and replay_shows(tab, (2, 2, 0))
  wait(3s)
  expect replay_shows(tab, (2, 0, 2))

  expect tab.stored(:local, "never-the-top-orange.records") == `{"best":{"monday":600}}`
  expect not tab.has_text(css(".verdict"), "record")

  tab.click("Play again")
  expect ledger(tab) == "24 41 0 0 0" and text_of(tab, "[role=timer]") == "1:15"
}

test "the receipt counts an orange that's still in the grocer's hand" {
  set_time_limit(120s)
  tab = open_shop()
  press_place(tab, (1, 1, 1))
  expect becomes_true(80s, () => tab.is_visible("Monday, closing time"))
  expect text_of(tab, "#sales div:last-child") == "Takings $3.20"
  expect tab.texts(css("#stocktake div")) == [
    "Sold 7", "Still stacked 23", "Still crated 36", "Still in your hand 1", "Fell on the floor 10",
    "Binned for mold 0", "No room in the crates 24", "Oranges in all 101",
  ]
}

test "Saturday's receipt counts those whom mold drove away, and offers no next day" {
  set_time_limit(240s)
  tab = open_shop(day: :saturday, seed: 3)
  expect becomes_true(130s, () => tab.is_visible("Saturday, closing time"))
  expect text_of(tab, "#sales div:last-child") == "Takings $8.65"
  expect tab.is_visible("Mold drove away 5 shoppers.")
  expect not tab.has_text(css("#stocktake"), "Still in your hand")
  expect tab.texts(css("button")) == ["Play again", "The week"]
}

test "a day of plugging every hole has no avalanche to replay" {
  set_time_limit(240s)
  tab = open_shop()
  build_pyramid(tab)
  var plugs = 0, lit_stars = 0
  expect tab.count(css(".goal.met")) == 0
  while not tab.is_visible("Monday, closing time") {
    if tab.has_text(css(".advice"), "Plug the hole") {
      tab.press("s")
      tab.press("space")
      plugs += 1
      lit_stars = tab.count(css(".goal.met"))
    } else {
      wait(600ms)
    }
  }

  expect lit_stars == 3 and tab.is_visible(role(:img, "3 of 3 stars"))

  // Each sale left one hole, and each hole took one orange from the crates.
  expect plugs > 15 and text_of(tab, ".caption strong") == "Not one avalanche"
  expect tab.texts(css("#stocktake dd"))[..2] == ["{plugs}", "55"]
  expect tab.texts(css("#stocktake dd"))[3] == "0" and shows_fruit(tab, (4, 0, 0))
}

test "the replay shows the display as it was turned when the fruit fell" {
  set_time_limit(240s)
  tab = open_shop()
  build_pyramid(tab)
  tab.click("Turn display 1 left")
  wait(10s)
  tab.click("Turn display 1 right")
  expect becomes_true(80s, () => tab.is_visible("Monday, closing time"))
  expect tab.has_text(css(".caption"), "0:08 into the day")

  // It's the right-hand skyline that falls. Unturned, an orange that stayed would be drawn there.
  wait(600ms)
  expect replay_shows(tab, (2, 0, 0), turns: 1.0)
  wait(6s)
  expect not replay_shows(tab, (2, 0, 0), turns: 1.0) and replay_shows(tab, (2, 2, 2), turns: 1.0)
}

// The edges of the shopper and of each orange, standing or falling, all through a replay.
fn outline_of(avalanche: Avalanche) -> List<Point> {
  var replay = Replay(avalanche), points = List<Point>()
  camera = replay.camera(Camera { origin: Point {}, scale: 1.0 })
  while not replay.is_over() {
    (pose, hand) = replay.culprit()
    points.extend([pose.on_body(-2.3, -2.8), pose.feet() + Point { y: 0.7 }, hand, pose.basket()])
    pile = replay.pile()
    standing = pile.fruit.keys().map(place => camera.flatten(position_of(place, pile.width)))
    for center in standing + replay.tumble.balls.map(ball => ball.at.flat()) {
      points.extend([center - Point { y: 1.0 }, center + Point { y: 1.0 }])
    }

    replay.advance(0.1)
  }

  points
}

fn is_inside(box: BoundingBox, point: Point) -> Bool {
  0.0 <= point.x - box.x <= box.width and 0.0 <= point.y - box.y <= box.height
}

test "on a phone held sideways, the caption hides none of the replay" {
  set_time_limit(120s)
  var monday = Shop(:monday, 1)
  while not monday.is_over() { _ = monday.advance() }
  outline = outline_of(monday.best_avalanche else panic("nothing fell"))

  tab = open_shop()
  expect becomes_true(80s, () => tab.is_visible("Monday, closing time"))
  for (width, height) in [(667, 320), (640, 280), (844, 390)] {
    tab.resize(width, height)
    expect text_of(tab, ".caption strong") == "Best avalanche: 2 oranges"
    (canvas, caption) = (tab.bounding_box(css("canvas")), tab.bounding_box(css(".caption")))
    camera = lay_out_replay(picture_of(tab), 5).cameras[0]
    for point in outline {
      at = Point { x: canvas.x, y: canvas.y } + camera.on_screen(point)
      expect not is_inside(caption, at)
      expect is_inside(canvas, at)
    }
  }
}

// What's off the picture can cover nothing in it, whatever fell and wherever it rolled.
fn expect_caption_clear(tab: BrowserTab) {
  for (width, height) in windows {
    tab.resize(width, height)
    window = BoundingBox { x: 0.0, y: 0.0, width: F64(width), height: F64(height) }
    (canvas, caption) = (tab.bounding_box(css("canvas")), tab.bounding_box(css(".caption")))
    expect not caption.overlaps(canvas) and not caption.overlaps(tab.bounding_box(css(".panel")))
    for box in [canvas, caption] {
      expect is_inside(window, Point { x: box.x, y: box.y })
      expect is_inside(window, Point { x: box.x + box.width, y: box.y + box.height })
    }

    expect not tab.overflows_horizontally(css(".caption, .panel"))
    expect lay_out_replay(picture_of(tab), 6).cameras[0].scale >= 6.0
  }
}

test "in any window, a day's caption is whole, and off a picture that's large enough to watch" {
  set_time_limit(120s)
  tab = open_shop()
  expect becomes_true(80s, () => tab.is_visible("Monday, closing time"))
  expect_caption_clear(tab)
}

test "in any window, a week's caption is whole and off the picture, on a receipt and the summary" {
  set_time_limit(240s)
  tab = open_page()
  carry_on_from(tab, morning_of(:saturday, seed: 0))
  for number in 1..=3 { clear_display(tab, number) }
  idle_through_day(tab)
  expect text_of(tab, ".caption strong") == "Not one avalanche"
  expect_caption_clear(tab)
  tab.click("Sum up the week")
  expect tab.has_text(css(".caption"), "into Wednesday")
  expect_caption_clear(tab)
}
