import test_tabs { BrowserTab, becomes_true, css, role, wait }
import ./helpers { choose_day, ledger, open_page, text_of }

with test_tabs

const key = "never-the-top-orange.records"

fn open_with_records(saved: Str) -> BrowserTab {
  tab = open_page()
  tab.store(:local, key, saved)
  tab.reload()
  tab
}

fn idle_until_closing(tab: BrowserTab) {
  tab.click("Open the shop")
  expect becomes_true(85s, () => tab.is_visible("Monday, closing time"))
}

test "the chosen day opens with its own displays, and not until it's asked to" {
  tab = open_page()
  wait(3s)
  choose_day(tab, :saturday)
  expect text_of(tab, ".forecast") == "Market day. Three displays, and the whole town."
  tab.click("Open the shop")
  expect text_of(tab, "[role=timer]") == "2:00" and text_of(tab, ".plate") == "2 high 3 high 2 high"
  expect ledger(tab) == "36 {(16 + 9) + (36 + 25 + 16) + (25 + 16)} 0 0 0"
}

test "the first screen shows each day's best, and offers the first that has no star" {
  tab = open_with_records(`{"best":{"monday":1300,"tuesday":1425,"wednesday":999}}`)
  expect tab.texts(css(".day-chooser small"))[..4] == ["$13.00", "$14.25", "$9.99", "not played"]
  expect [3, 2, 1, 0].map(stars => tab.count(role(:img, "{stars} of 3 stars"))) == [1, 1, 0, 4]
  expect text_of(tab, "[aria-pressed=true] b") == "Wednesday"
}

test "records that can't be read are as good as none" {
  tab = open_with_records(`{"best":{"monday":-5`)
  expect tab.texts(css(".day-chooser small")).all(text => text == "not played")
}

test "a reload loses the day in progress, and keeps the records" {
  tab = open_with_records(`{"best":{"monday":599}}`)
  tab.click("Open the shop")
  for pressed in ["s", "space"] { tab.press(pressed) }
  expect ledger(tab) == "23 42 0 0 0"
  tab.reload()
  expect tab.texts(css(".day-chooser small"))[0] == "$5.99"
  tab.click("Open the shop")
  expect ledger(tab) == "24 41 0 0 0"
}

test "a worse day leaves the record alone, and the next day follows on" {
  set_time_limit(120s)
  tab = open_with_records(`{"best":{"monday":599}}`)
  idle_until_closing(tab)
  expect not tab.has_text(css(".verdict"), "record")
  expect tab.stored(:local, key) == `{"best":{"monday":599}}`
  tab.click("On to Tuesday")
  expect text_of(tab, ".clock") == "Tuesday 1:30"
}

test "a better day is a new record, which the first screen then shows" {
  set_time_limit(120s)
  tab = open_with_records(`{"best":{"monday":5}}`)
  idle_until_closing(tab)
  expect tab.has_text(css(".verdict"), "A new record!")
  cents = tab.texts(css("#sales dd"))[3]
  tab.click("The week")
  expect tab.texts(css(".day-chooser small"))[0] == cents
}

test "takings that only equal the record aren't a new one, and five cents more are" {
  set_time_limit(120s)
  (record, is_beaten) = each((315, true), (320, false))
  tab = open_with_records("\{\"best\":\{\"monday\":{record}\}\}")
  idle_until_closing(tab)
  expect text_of(tab, "#sales div:last-child") == "Takings $3.20"
  expect tab.has_text(css(".verdict"), "A new record!") == is_beaten
  expect tab.stored(:local, key) == `{"best":{"monday":320}}`
}

test "the shopper in the first screen's replay isn't cut off at the picture's edge" {
  tab = open_page()
  wait(400ms)
  canvas = tab.bounding_box(css("canvas"))
  shows_coat = [canvas.width - 1.0, canvas.width - 40.0].map(
    x => List
      .filled_by(60, step => {
        color = tab.color_at(css("canvas"), x, 200.0 + 5.0 * F64(step))
        (color.r, color.g, color.b)
      })
      .has((0xc9, 0x58, 0x7e))
  )

  expect shows_coat == [false, true]
}
