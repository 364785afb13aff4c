import test_tabs { becomes_true, css, wait }
import ./helpers { click_place, ledger, open_page, open_shop, text_of }

with test_tabs

test "the keys alone can finish the pyramid and plug a hole" {
  set_time_limit(120s)
  tab = open_shop()
  for _ in 0..14 {
    tab.press("s")
    tab.press("space")
  }

  expect ledger(tab) == "10 55 0 0 0" and text_of(tab, ".turner") == "5 high"
  expect becomes_true(8s, () => tab.has_text(css(".advice"), "Plug the hole"))
  tab.press("s")
  tab.press("space")
  wait(1s)
  expect ledger(tab) == "9 55 0 1 0"
}

test "the arrows move the aim, and a held Space acts only once" {
  tab = open_shop()
  for _ in 0..12 { tab.press("down") }
  tab.key_down("space")
  tab.key_repeat("space")
  tab.key_up("space")
  expect ledger(tab) == "24 41 0 0 0" and tab.texts(css("#supplies dd"))[0] == "2"
}

test "A and D turn the display opposite ways" {
  tab = open_shop()
  tab.press("d")
  wait(600ms)
  click_place(tab, (2, 2, 2), turns: -1.0)
  for _ in 0..2 { tab.press("a") }
  wait(600ms)
  click_place(tab, (2, 2, 2), turns: 1.0)
  expect ledger(tab) == "23 41 1 0 0"
}

test "Space acts on the hollow that S aimed at while the display was still swinging round" {
  tab = open_shop()
  tab.set_frame_rate(20)
  wait(200ms)
  for _ in 0..2 { tab.press("d") }
  wait(100ms)
  tab.press("s")
  wait(500ms)
  tab.press("space")

  // S goes to the first hollow, so a click there should find an orange to pick up.
  click_place(tab, (2, 0, 0), turns: -2.0)
  expect ledger(tab) == "23 41 1 0 0"
}

test "the aim stays on its spot, however the picture moves before Space is pressed" {
  set_time_limit(120s)
  (turns_before, turns_after) = each((0, 0), (1, 0), (0, 1), (2, 1))
  (width, height) = each((900, 640), (420, 760))
  tab = open_shop()
  for _ in 0..turns_before { tab.press("a") }
  tab.press("s")
  for _ in 0..turns_after { tab.press("a") }
  tab.resize(width, height)
  wait(600ms)
  tab.press("space")
  click_place(tab, (2, 0, 0), turns: F64(turns_before + turns_after))
  expect ledger(tab) == "23 41 1 0 0"
}

test "an aim at Saturday's last display isn't carried into Monday, which has only one" {
  tab = open_page()
  tab.click(css(".week b", text: "Saturday"))
  tab.click("Open the shop")
  wait(400ms)
  for _ in 0..25 { tab.press("right") }
  tab.press("p")
  tab.press_in("Give up", "enter")
  tab.press_in("Open the shop", "enter")
  wait(400ms)
  for key in ["a", "space", "space"] { tab.press(key) }
  expect ledger(tab) == "23 42 0 0 0"
}
