import test_tabs { BrowserTab, becomes_true, css, wait }
import ./helpers { ledger, open_shop, open_week, picture_of, press_place, text_of, till, wedges }
import ./rules/helpers as rule_helpers { at, full_stock, quiet_shop }
import ./rules/place { places }
import ./rules/shop { Shop }
import ./rules/stock { Spot }
import ./scene/layout { lay_out }
import ./scene/motion { Motion }
import ./scene/targets { center_of, locate, reachable, target_toward }

with test_tabs

test "the keys alone can finish the pyramid and plug a hole" {
  set_time_limit(120s)
  tab = open_shop()
  for _ in 0..14 {
    tab.press("s")
    tab.press("space")
  }

  expect ledger(tab) == "10 55 0 0 0" and text_of(tab, ".plate") == "5 high"
  expect becomes_true(8s, () => tab.has_text(css(".advice"), "Plug the hole"))
  tab.press("s")
  tab.press("space")
  wait(1s)
  expect ledger(tab) == "9 55 0 1 0"
}

test "the arrows move the aim, and a held Space acts only once" {
  tab = open_shop()
  for _ in 0..12 { tab.press("down") }
  tab.key_down("space")
  tab.key_repeat("space")
  tab.key_up("space")
  expect ledger(tab) == "24 41 0 0 0" and wedges(tab) == "2"
}

test "A and D turn the display opposite ways" {
  tab = open_shop()
  tab.press("d")
  wait(600ms)
  press_place(tab, (2, 2, 2), turns: -1.0)
  for _ in 0..2 { tab.press("a") }
  wait(600ms)
  press_place(tab, (2, 2, 2), turns: 1.0)
  expect ledger(tab) == "23 41 1 0 0"
}

test "Space acts on the hollow that S aimed at while the display was still swinging round" {
  tab = open_shop()
  tab.set_frame_rate(20)
  wait(200ms)
  for _ in 0..2 { tab.press("d") }
  wait(100ms)
  tab.press("s")
  wait(500ms)
  tab.press("space")

  // S goes to the first hollow, so a click there should find an orange to pick up.
  press_place(tab, (2, 0, 0), turns: -2.0)
  expect ledger(tab) == "23 41 1 0 0"
}

test "the aim stays on its spot, however the picture moves before Space is pressed" {
  set_time_limit(120s)
  (turns_before, turns_after) = each((0, 0), (1, 0), (0, 1), (2, 1))
  (width, height) = each((900, 640), (420, 760))
  tab = open_shop()
  for _ in 0..turns_before { tab.press("a") }
  tab.press("s")
  for _ in 0..turns_after { tab.press("a") }
  tab.resize(width, height)
  wait(600ms)
  tab.press("space")
  press_place(tab, (2, 0, 0), turns: F64(turns_before + turns_after))
  expect ledger(tab) == "23 41 1 0 0"
}

test "an aim at Saturday's last display isn't carried into Monday, which has only one" {
  tab = open_shop(day: :saturday)
  for _ in 0..25 { tab.press("right") }
  tab.press("p")
  tab.press_in("Give up", "enter")
  tab.press_in("Open the shop", "enter")
  wait(400ms)
  for key in ["a", "space", "space"] { tab.press(key) }
  expect ledger(tab) == "23 42 0 0 0"
}

test "B puts an orange back, once if it's held down, and says so when there's none" {
  tab = open_week()
  press_place(tab, (1, 1, 1))
  expect text_of(tab, ".advice")
    == "You're holding an orange. Put it in a hollow, or back in the crates."
  tab.key_down("b")
  tab.key_repeat("b")
  expect ledger(tab) == "25 40 0 0 0" and tab.has_text(css(".advice"), "Stack in the hollows")
  press_place(tab, (1, 3, 0))
  tab.key_repeat("b")
  tab.key_up("b")
  expect ledger(tab) == "25 39 1 0 0"

  tab.click("Open the shop")
  for _ in 0..2 {
    tab.press("b")
    expect ledger(tab) == "26 39 0 0 0" and till(tab) == "$10.00"
  }

  expect text_of(tab, ".advice") == "You're not holding an orange."
}

test "a refusal stays for three seconds from when it was last given, or until a crate is bought" {
  refusal = "You're not holding an orange."
  tab = open_week()
  for pause in [2s, 2500ms] {
    tab.press("b")
    expect text_of(tab, ".advice") == refusal
    wait(pause)
  }

  expect text_of(tab, ".advice") == refusal
  wait(1s)
  expect text_of(tab, ".advice") == "Stack in the hollows marked +. Tall piles draw more shoppers."

  tab.press("b")
  expect text_of(tab, ".advice") == refusal
  tab.click(css("#buy"))
  expect text_of(tab, ".advice") == "Stack in the hollows marked +. Tall piles draw more shoppers."
}

test "with the crates full, B is refused, and no line says to put the orange there" {
  tab = open_week()
  tab.click(css("#buy"))
  press_place(tab, (1, 1, 1))
  expect text_of(tab, ".advice")
    == "You're holding an orange. Put it in a hollow, as the crates are full."
  press_place(tab, (1, 3, 0))
  expect text_of(tab, ".advice")
    == "You're already holding an orange. Put it in a hollow, as the crates are full."
  tab.press("b")
  expect text_of(tab, ".advice") == "There's no room in the crates. Put it in a hollow."
  expect ledger(tab) == "36 40 1 0 0" and till(tab) == "$8.20"
}

// Takes the aim from one spot to another by the fewest arrows. `shop` has the page's piles.
fn steer(tab: BrowserTab, shop: Shop, from: Spot, to: Spot) {
  layout = lay_out(picture_of(tab), shop.plan.widths)
  targets = locate(reachable(shop), shop, Motion(shop), layout)
  arrows = [("up", 0.0, -1.0), ("down", 0.0, 1.0), ("left", -1.0, 0.0), ("right", 1.0, 0.0)]
  var routes = Map<Spot, List<Text>>(), explored = 0
  routes[from] = []
  while not routes.has(to) {
    spot = routes.keys()[explored]
    center = center_of(spot, shop, Motion(shop), layout)
    for (arrow, x, y) in arrows {
      next = target_toward(targets, center, Point { x, y }) else continue

      // Rounding settles a tie between two spots, so the page might go to the other.
      is_tie = [-0.01, 0.01].any(nudge => {
        nudged = center + Point { x: nudge, y: 2.3 * nudge }
        target_toward(targets, nudged, Point { x, y })?.spot != next.spot
      })

      if not is_tie and not routes.has(next.spot) { routes[next.spot] = routes[spot] + [arrow] }
    }

    explored += 1
  }

  for arrow in routes[to] { tab.press(arrow) }
}

test "the keys alone can dig through three layers, which leaves a wedge where it was" {
  set_time_limit(120s)
  tab = open_week()
  for _ in 0..14 {
    tab.press("s")
    tab.press("space")
  }

  var twin = quiet_shop(full_stock([5], _ => 900)), aim = at(0, 4, 4)
  steer(tab, twin, at(4, 0, 0), aim)
  tab.press("space")
  expect ledger(tab) == "10 55 0 0 0" and wedges(tab) == "2"

  for place in places(5).filter(place => place.layer >= 2).reversed() {
    spot = Spot { display: 0, place }
    steer(tab, twin, aim, spot)
    for key in ["space", "b"] { tab.press(key) }
    expect twin.act(spot) == :lift
    twin.put_back()
    aim = spot
  }

  expect ledger(tab) == "24 41 0 0 0" and wedges(tab) == "2"
  steer(tab, twin, aim, at(0, 4, 4))
  tab.press("space")
  expect wedges(tab) == "3"
  steer(tab, twin, at(0, 4, 4), at(1, 1, 1))
  tab.press("space")
  expect ledger(tab) == "24 40 1 0 0"
}
