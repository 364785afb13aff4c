import test_tabs { becomes_true, css, role, wait }
import ./helpers {
  add_display, carry_on_from, clear_display, idle_through_day, ledger, open_page, open_week,
  press_place, text_of, till,
}
import ./rules/helpers as rule_helpers { idle, morning_of }
import ./rules/week { Week }
import ./wording { dollars }

with test_tabs

test "a rent that empties the till is paid, and Tuesday has everything as it was left" {
  set_time_limit(240s)
  tab = open_week()
  for place in [(0, 4, 4), (1, 1, 1)] { press_place(tab, place) }
  clear_display(tab, 1)
  for _ in 0..2 { add_display(tab) }
  tab.press("c")
  idle_through_day(tab)
  expect text_of(tab, "#account dd") == "$10.00 +$0.00 +$2.00 −$0.00 −$12.00 $0.00"
  expect text_of(tab, ".caption strong") == "Not one avalanche" and tab.count(css(".stars")) == 0

  tab.click("On to Tuesday")
  expect text_of(tab, ".clock") == "Tuesday 1:30" and ledger(tab) == "24 0 1 40 0"
  expect text_of(tab, ".displays h2") == "No. 1 5 wide No. 2 4 wide No. 3 6 wide"
  expect text_of(tab, ".forecast b") == "Regulars, and the first commuters."
  expect text_of(tab, "#deliveries") == "Restart deliveries"
  tab.click(css("#buy"))
  expect till(tab) == "$0.00" and tab.is_visible("There isn't enough in the till for a crate.")
}

test "deliveries drain the till, and a rent that can't be paid ends the week with no score" {
  set_time_limit(240s)
  tab = open_week()
  clear_display(tab, 1)
  idle_through_day(tab)
  expect tab.texts(css("#account dt"))
    == ["This morning's till", "Sales", "Juice", "Crates (3)", "Rent", "This evening's till"]
  expect text_of(tab, "#account dd") == "$10.00 +$0.00 +$2.05 −$5.40 −$4.00 $2.65"
  expect ledger(tab) == "36 0 0 41 24"

  tab.click("On to Tuesday")
  tab.click("Open the shop")
  wait(19s)
  expect till(tab) == "$0.85" and not tab.has_text(css(".advice"), "didn't come")
  wait(18s)
  expect till(tab) == "$0.85" and tab.has_text(css(".advice"), "The delivery didn't come")
  expect becomes_true(60s, () => tab.is_visible("Tuesday, closing time"))
  expect text_of(tab, "#account dd") == "$2.65 +$0.00 +$0.00 −$1.80 −$0.00 $0.85"
  expect tab.is_visible("The till can't pay $4.00 of rent, so the week is over.")

  tab.click("Sum up the week")
  expect text_of(tab, "#result div") == "Left in the till $0.85" and ledger(tab) == "36 0 0 41 36"
  expect tab.is_visible("Tuesday's rent went unpaid, so there's no score.")
  expect text_of(tab, "tbody td")
    == "Mon $0.00 $2.05 $5.40 $4.00 $2.65 Tue $0.00 $0.00 $1.80 $0.00 $0.85"
  tab.click("Back to the first screen")
  expect tab.count(css("#best-week")) == 0
    and tab.texts(css(".day-chooser small"))[0] == "not played"
  tab.reload()
  expect tab.is_visible("Keep the shop for a week") and not tab.is_visible("Carry on the week")
  expect tab.count(css("[role=alert]")) == 0
}

test "Saturday's till is the score, the summary replays an earlier day, and only a better week counts" {
  set_time_limit(240s)
  var saturday = Week(morning_of(:saturday, seed: 0))
  _ = idle(edit saturday)
  score = saturday.score() else panic("the rent wasn't paid")
  expect score == 3065

  record = score + each(-5, 5)
  tab = open_page()
  tab.store(:local, "never-the-top-orange.records", "\{\"best_week\":{record}\}")
  carry_on_from(tab, saturday.dawn)
  idle_through_day(tab)
  expect tab.texts(css("#account dd"))[5] == dollars(score)
  expect text_of(tab, ".caption strong") == "Best avalanche: 7 oranges"

  tab.click("Sum up the week")
  expect text_of(tab, "#result div") == "Score {dollars(score)}"
  expect tab.is_visible(role(:img, "1 of 3 stars"))
  expect tab.has_text(css(".verdict"), "A new record!") == (score > record)
  expect text_of(tab, "tbody td:first-child") == "Mon Tue Wed Thu Fri Sat"
  expect tab.texts(css("tbody td:last-child")) == saturday.days().map(day => dollars(day.till()))
  expect text_of(tab, ".caption strong") == "Best avalanche: 9 oranges"
  expect tab.has_text(css(".caption"), "into Wednesday")

  tab.reload()
  expect text_of(tab, "#best-week") == "Your best week: {dollars(max(score, record))}"
  expect not tab.is_visible("Carry on the week")
  expect tab.texts(css(".day-chooser small")).all(text => text == "not played")
}
