import json
import test_tabs { BrowserTab, css, open_blank_tab, wait }
import ./helpers {
  add_display, carry_on_from, clear_display, idle_through_day, ledger, open_page, open_week,
  press_place, start_week, text_of, till, wedges, week_key, windows,
}
import ./rules/days { Day }
import ./rules/helpers as rule_helpers { Damage, damaged, morning_of }
import ./rules/morning { Morning }

with test_tabs

// The morning's figures, and a sample of the picture's pixels round the foot of the display.
fn noted(tab: BrowserTab) -> (Text, List<(Int, Int, Int)>) {
  wait(400ms)
  figures = text_of(tab, ".clock, #till, #ledger dd, #supplies dd, .plate, .displays dd")
  middle = tab.bounding_box(css("canvas")).width / 2.0
  pixels = List.filled_by(60, index => {
    color = tab.color_at(
      css("canvas"),
      middle + F64(index % 20 - 10) * 10.0,
      220.0 + F64(index / 20) * 20.0,
    )
    (color.r, color.g, color.b)
  })

  (figures, pixels)
}

fn play_monday(tab: BrowserTab) {
  press_place(tab, (0, 4, 4))
  tab.click("Turn display 1 left")
  idle_through_day(tab)
  tab.click("On to Tuesday")
}

test "a reload brings back the morning as it began, and its day goes as it would have" {
  set_time_limit(240s)
  tab = open_week()
  play_monday(tab)
  tuesday = noted(tab)
  expect wedges(tab) == "2"
  add_display(tab)
  tab.click("Open the shop")
  wait(20s)
  tab.reload()
  expect tab.texts(css(".day-chooser small"))[0] == "not played"
  tab.click("Carry on the week")
  expect noted(tab) == tuesday
  idle_through_day(tab)
  receipt = text_of(tab, ".receipt, .caption")

  // The same again, with no reload, and with frames that fall at other times.
  tab.reload()
  tab.set_frame_rate(4)
  start_week(tab)
  play_monday(tab)
  idle_through_day(tab)
  expect text_of(tab, ".receipt, .caption") == receipt
}

test "giving up or starting over brings back the latest morning, even Monday's" {
  set_time_limit(120s)
  tab = open_page()
  if each(true, false) { start_week(tab) } else { carry_on_from(tab, morning_of(:thursday)) }
  morning = noted(tab)
  for steps in [["Start over"], ["Give up", "Carry on the week"]] {
    tab.click("Clear display 1")
    tab.click("Clear it")
    tab.click("Open the shop")
    wait(2s)
    tab.click("Pause")
    for step in steps { tab.click(step) }
    expect noted(tab).0 == morning.0
  }
}

test "a new week asks before it replaces a saved one, which a single day leaves alone" {
  tab = open_page()
  carry_on_from(tab, morning_of(:tuesday))
  tab.reload()
  tab.click("Open the shop")
  expect ledger(tab) == "24 41 0 0 0"
  tab.reload()
  tab.click("Keep the shop for a week")
  expect tab.is_visible("Replace your saved week?")
  tab.click("Cancel")
  expect text_of(tab, "#saved-week").starts_with("It's Tuesday morning")

  tab.click("Keep the shop for a week")
  tab.click("Replace it")
  tab.reload()
  expect text_of(tab, "#saved-week") == "It's Monday morning, with $10.00 in the till."
}

test "a damaged save is dropped with a notice, the records stay, and a new week can be started" {
  set_time_limit(120s)
  damage = each(Damage.all)
  tab = open_blank_tab()
  tab.set_frame_rate(5)
  tab.store(:local, "never-the-top-orange.records", `{"best":{"monday":1300}}`)
  tab.store(:local, week_key, damaged(damage))
  tab.visit("/")
  expect tab.is_visible("Carry on the week") == (damage == :nothing)
  expect tab.has_text(css(".welcome"), "couldn't be read") == (damage != :nothing)
  expect tab.texts(css(".day-chooser small"))[0] == "$13.00"
  if damage == :nothing { return }

  expect tab.stored(:local, week_key) is none
  start_week(tab)
  expect till(tab) == "$10.00"
}

test "with no room to save, a week can still be played, started over and carried on" {
  set_time_limit(120s)
  tab = open_page()
  tab.set_storage_full(true)
  start_week(tab)
  idle_through_day(tab)
  tab.click("On to Tuesday")
  for steps in [["Start over"], ["Give up", "Carry on the week"]] {
    tab.click("Pause")
    for step in steps { tab.click(step) }
    expect text_of(tab, ".clock") == "Tuesday 1:30"
  }
}

test "a save that's damaged while the page is open is still reported after a reload, and just once" {
  tab = open_page()
  tab.store(:local, week_key, damaged(:cut_short))
  wait(200ms)
  for is_reported in [true, true, false] {
    expect tab.has_text(css(".welcome"), "couldn't be read") == is_reported
    tab.reload()
  }
}

test "a save that another tab damages is no longer offered, and a new week replaces it unasked" {
  tab = open_page()

  // The save of a Monday is the very one that the new week makes, since the seed is the same.
  carry_on_from(tab, morning_of(each(Day.monday, Day.tuesday)))
  tab.reload()
  expect tab.is_visible("Carry on the week") and tab.count(css("[role=alert]")) == 0
  text = tab.stored(:local, week_key) else panic("the week wasn't saved")
  tab.store(:local, week_key, text[..500])
  expect text_of(tab, "[role=alert]") == "Your saved week couldn't be read, so it's been dropped."
  expect not tab.is_visible("Carry on the week")

  start_week(tab)
  expect not tab.is_visible("Replace your saved week?") and till(tab) == "$10.00"
  tab.reload()
  expect tab.count(css("[role=alert]")) == 0
  expect text_of(tab, "#saved-week") == "It's Monday morning, with $10.00 in the till."
}

test "an orange that's put back isn't on the receipt, and is still crated after a reload" {
  set_time_limit(120s)
  tab = open_week()
  press_place(tab, (1, 1, 1))
  for pressed in ["c", "b"] { tab.press(pressed) }
  idle_through_day(tab)
  expect tab.texts(css("#account dt")).has("Crates (0)")
  tab.click("On to Tuesday")
  tuesday = ledger(tab)
  expect tuesday.starts_with("25 ")
  tab.reload()
  tab.click("Carry on the week")
  expect ledger(tab) == tuesday
}

test "a save with full crates and a held orange is read, but not with a 37th crated or a second held" {
  set_time_limit(120s)
  tab = open_week()
  tab.click("Stop deliveries")
  tab.click(css("#buy"))
  press_place(tab, (1, 1, 1))
  idle_through_day(tab)
  expect ledger(tab) == "36 26 1 6 8"
  text = tab.stored(:local, week_key) else panic("the week wasn't saved")
  tab.reload()
  expect text_of(tab, "#saved-week") == "It's Tuesday morning, with $7.40 in the till."

  // The save's first ledger is the morning's. The best avalanche has a later one.
  (crated, held) = (`"crated"`, `{"held":"grocer"}`)
  for (from, to) in [(held, crated), (crated, held)] {
    (before, some(after)) = text.cut_text(from) else panic("no orange is {from}")
    edited = before + to + after
    stock = json.decode<Morning>(edited).stock
    expect (stock.count(:crated), stock.count(:held(:grocer)))
      == if from == held { (37, 0) } else { (35, 2) }

    tab.store(:local, week_key, edited)
    tab.reload()
    expect tab.has_text(css(".welcome"), "couldn't be read")
    expect not tab.is_visible("Carry on the week")
  }
}

// Leaves too little in the till for Monday's rent.
fn overspend(tab: BrowserTab) {
  clear_display(tab, 1)
  for _ in 0..2 { add_display(tab) }
}

// Starts a week in a new tab, in place of the saved one, and idles through its Monday.
fn play_monday_elsewhere() -> BrowserTab {
  tab = open_page()
  start_week(tab)
  tab.click("Replace it")
  idle_through_day(tab)
  tab
}

const other_tuesday = "It's Tuesday morning, with $4.80 in the till."

test "a week that can't pay its rent takes its own save with it, and not another tab's" {
  set_time_limit(240s)
  tab = open_week()
  overspend(tab)
  other = if each(true, false) { some(play_monday_elsewhere()) } else { none }
  idle_through_day(tab)
  expect tab.texts(css("#account dd"))[5] == "$6.65"
  expect tab.is_visible("The till can't pay $12.00 of rent, so the week is over.")

  tab.reload()
  expect tab.is_visible("Carry on the week") == (other is not none)
  second = other else return
  second.reload()
  expect text_of(tab, "#saved-week") == other_tuesday
  expect text_of(second, "#saved-week") == other_tuesday
  tab.click("Carry on the week")
  expect text_of(tab, ".clock") == "Tuesday 1:30" and till(tab) == "$4.80"
}

test "a week that's finished on Saturday gets its score, and leaves another tab's save" {
  set_time_limit(240s)
  tab = open_page()
  carry_on_from(tab, morning_of(:saturday, seed: 0))
  play_monday_elsewhere().close()
  idle_through_day(tab)
  tab.reload()
  expect text_of(tab, "#best-week") == "Your best week: $30.65"
  expect text_of(tab, "#saved-week") == other_tuesday
}

// What another tab may leave in the slot, while this one plays its week's last day.
type Left = the_same_morning | a_new_week | another_seed | another_morning | damaged_text

fn text_left(left: Left, last_morning: Morning) -> Text {
  match left {
    :the_same_morning => json.encode(last_morning)
    :a_new_week => json.encode(Morning.first(last_morning.seed))
    :another_seed => json.encode(morning_of(last_morning.day(), seed: 2))
    :another_morning => json.encode(morning_of(:wednesday, seed: last_morning.seed))
    :damaged_text => damaged(:cut_short)
  }
}

test "however a week ends, it removes the save of its own morning, and leaves any other as it is" {
  set_time_limit(240s)
  (left, is_started_here) = (each(Left.all), each(true, false))
  tab = open_page(window: (640, 280))
  morning = if is_started_here { Morning.first(1) } else { morning_of(:saturday, seed: 0) }
  if is_started_here {
    start_week(tab)
    overspend(tab)
  } else {
    carry_on_from(tab, morning)
  }

  // A tab that's frozen in the background doesn't hear of another's save.
  text = text_left(left, morning)
  tab.store(:local, week_key, text, is_heard: is_started_here)
  idle_through_day(tab)
  is_own = text == json.encode(morning)
  expect tab.stored(:local, week_key) == if is_own { "null" } else { text }
  for label in ["Sum up the week", "Back to the first screen"] { tab.click(label) }
  expect tab.is_visible("Carry on the week") == (not is_own and left != :damaged_text)
}

type FullSince = before_the_week | its_first_morning | another_tabs_save

test "a week that storage became too full to save still removes its own, and no other" {
  set_time_limit(240s)
  full_since = each(FullSince.all)
  other = json.encode(Morning.first(2))
  tab = open_page(window: (640, 280))
  tab.store(:local, week_key, other)
  tab.set_storage_full(full_since == :before_the_week)
  start_week(tab)
  tab.click("Replace it")
  if full_since == :another_tabs_save { tab.store(:local, week_key, other) }
  tab.set_storage_full(true)

  // With nothing to sell, the till pays Monday's rent, but not Tuesday's.
  clear_display(tab, 1)
  idle_through_day(tab)
  for label in ["Back to the first screen", "Carry on the week"] { tab.press_in(label, "enter") }
  tab.set_storage_full(false)
  idle_through_day(tab)
  for label in ["Sum up the week", "Back to the first screen"] { tab.press_in(label, "enter") }

  is_own = full_since == :its_first_morning
  expect tab.stored(:local, week_key) == if is_own { "null" } else { other }
  expect text_of(tab, "#saved-week")
    == if is_own { "" } else { "It's Monday morning, with $10.00 in the till." }
}

fn expect_whole_notice(tab: BrowserTab) {
  expect text_of(tab, "[role=alert]") == "Your saved week couldn't be read, so it's been dropped."
  (notice, panel) = (tab.bounding_box(css("[role=alert]")), tab.bounding_box(css(".welcome")))
  expect 0.0 <= panel.y <= notice.y and notice.y + notice.height <= panel.y + panel.height
  expect not tab.overflows_horizontally(css(".welcome"))

  // This fails if something else is in front of it.
  tab.hover(css("[role=alert]"))
}

test "on a small screen, the notice of a dropped week is in view as the page opens, just once" {
  set_time_limit(120s)
  (width, height) = each((844, 390), (740, 360), (640, 280), (320, 480))
  tab = open_week()
  tab.resize(width, height)
  text = tab.stored(:local, week_key) else panic("the week wasn't saved")
  tab.store(:local, week_key, text[..500])
  tab.reload()
  expect_whole_notice(tab)
  tab.reload()
  expect tab.count(css("[role=alert]")) == 0
}

test "in any window, the notice is in view when it comes, and however the first screen is scrolled" {
  set_time_limit(120s)
  tab = open_page()
  for (width, height) in windows {
    tab.resize(width, height)
    tab.store(:local, week_key, "\{")
    expect_whole_notice(tab)
    tab.reload()
    expect_whole_notice(tab)
    expect tab.is_focused("Open the shop")
    for pixels in [2000.0, -2000.0] {
      tab.scroll_by(css(".welcome"), 0.0, pixels)
      expect_whole_notice(tab)
    }

    tab.reload()
  }
}
