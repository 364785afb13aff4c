import ../scene/replay { Replay }
import ./grocer { Refusal }
import ./helpers { Damage, at, damaged, idle, keep_shop, morning_of, next_day }
import ./stock { Spot }
import ./week { Week }

fn reloaded(morning: Morning) -> Morning {
  found = read_morning(json.encode(morning)) else panic("a true save was refused")

  // This is how a week that ends knows its own save.
  expect found == morning
  found
}

test "the same play gives the same week, reloaded each morning or never" {
  (seed, clears) = (each(0..4), each(true, false))
  var steady = Week(Morning.first(seed)), other = Week(reloaded(Morning.first(seed)))
  loop {
    expect keep_shop(edit steady, clears: clears) == keep_shop(edit other, clears: clears)
    expect steady.account() == other.account() and steady.best() == other.best()
    morning = other.tomorrow() else break
    (steady, other) = (next_day(steady), Week(reloaded(morning)))
    expect json.encode(other.dawn) == json.encode(steady.dawn)
  }

  expect steady.score() is not none and steady.score() == other.score()
}

test "whatever a grocer does at random, the save is read back, with the evening's fruit and wedges" {
  (seed, puts_back) = (each(0..20), each(false, true))
  var week = Week(Morning.first(seed)), rng = random.new(seed)
  loop {
    for _ in 0..rng.below(4) {
      match rng.below(8) {
        0 => week.add_display() catch _ { continue }
        1 => week.clear(rng.below(week.shop.displays.size))
        2 | 3 => week.toggle_deliveries()
        else => week.buy_crate() catch _ { continue }
      }
    }

    week.open()
    while week.hour == :trading {
      display = rng.below(week.shop.displays.size)
      pile = week.shop.stock.piles[display]
      place = rng.choice(if rng.chance(0.9) { pile.hollows() } else { pile.fruit.keys() })
      if place is some(it) and rng.chance(0.3) {
        _ = week.grant(:act(at(it.layer, it.row, it.column, display: display))) catch _ { none }
      }

      if puts_back and rng.chance(0.5) {
        _ = week.grant(:put_back) catch _ { continue }
      }

      if rng.chance(0.02) {
        _ = week.grant(:turn(display, :right)) catch _ { continue }
      }

      _ = week.advance()
    }

    morning = week.tomorrow() else break
    next = Week(reloaded(morning))
    expect next.shop.stock == week.shop.stock and next.till() == week.till()
    week = next
  }
}

test "an orange that's put back on Monday is Tuesday's first, and as fresh, reloaded or not" {
  var week = Week(Morning.first(1))
  id = week.shop.stock.id_at(at(1, 1, 1)) else panic("the place is empty")
  freshness = week.shop.stock.oranges[id].freshness
  week.toggle_deliveries()
  expect week.grant(:act(at(1, 1, 1))) == some(:lift)
  _ = week.grant(:put_back)
  _ = idle(edit week)
  expect week.account().crates == 0

  week = next_day(week)
  if each(false, true) { week = Week(reloaded(week.dawn)) }
  expect week.day() == :tuesday and week.shop.stock.count(:crated) == 25
  hollow = Spot { display: 0, place: week.shop.stock.piles[0].hollows()[0] }
  expect week.grant(:act(hollow)) == some(:stack) and week.shop.stock.id_at(hollow) == id
  expect week.shop.stock.oranges[id].freshness == freshness
}

test "trying to put an orange back in full crates doesn't spoil the evening's save" {
  var week = Week(Morning.first(1))
  week.toggle_deliveries()
  week.buy_crate()
  expect week.grant(:act(at(1, 1, 1))) == some(:lift)
  expect week.grant(:put_back) fails Refusal.crates_full
  _ = idle(edit week)
  stock = reloaded(next_day(week).dawn).stock
  expect stock.count(:crated) == 36 and stock.count(:held(:grocer)) == 1
}

test "a save that's cut short anywhere is refused" {
  text = json.encode(morning_of(:tuesday))
  for size in 0..text.size by 97 { expect read_morning(text[..size]) is none }
  expect read_morning(text[..text.size - 1]) is none and read_morning(text) is not none
}

test "a save with an unsupported orange, one in two places, four wedges or a wrong till is refused" {
  expect read_morning(damaged(:nothing)) is not none
  for damage in Damage.all[1..] { expect read_morning(damaged(damage)) is none }
}

test "a save whose receipts, displays or avalanche no week could have led to is refused" {
  var morning = morning_of(:friday)
  expect read_morning(json.encode(morning)) is not none
  edit best = morning.best else panic("nothing fell")
  match each(0..14) {
    0 => (morning.days[3].sales, morning.till) = (morning.days[3].sales + 5, morning.till + 5)
    1 => (morning.days[3].juice, morning.till) = (morning.days[3].juice + 5, morning.till + 5)
    2 => (morning.days[3].crates, morning.till) = (morning.days[3].crates - 1, morning.till + 180)
    3 => (morning.days[3].rent, morning.till) = (800, morning.till + 400)
    4 => morning.days[1].morning += 1
    5 => morning.days.clear()
    6 => _ = morning.quarter_turns.pop()
    7 => morning.stock.add_pile(3)
    8 => _ = morning.stock.deliver(1500)
    9 => _ = morning.stock.pull(at(0, 0, 0), :shopper)
    10 => best.day = :friday
    11 => best.avalanche.oranges.truncate(3)
    12 => best.avalanche.standing = best.avalanche.teetering
    else => morning.best = none
  }

  expect read_morning(json.encode(morning)) is none
}

test "with any number in it made extreme, a save is either refused, or can be played and replayed" {
  set_time_limit(120s)
  number = each("-1", "0", "5", "9223372036854775807")
  var monday = Week(Morning.first(1))
  _ = idle(edit monday)
  text = json.encode(next_day(monday).dawn)

  // The long lists are sampled, and the rest is tried in full.
  var tried = Map<Text, Int>()
  for start in 1..text.size {
    if not text[start].is_digit() or text[start - 1].is_digit() { continue }
    field = text[max(0, start - 8)..start]
    tried.get_or_insert(field, 0) += 1
    if tried[field] > 3 and tried[field] % 40 != 0 { continue }

    end = text.bytes.skip(start, ascii_set("0123456789"))
    var week = Week(read_morning(text[..start] + number + text[end..]) else continue)
    _ = week.grant(:turn(0, :left))
    _ = idle(edit week)
    var replay = Replay(week.dawn.best?.avalanche else panic("nothing fell"))
    for _ in 0..4 {
      expect replay.pile().fruit.all((_, id) => id < replay.avalanche.oranges.size)
      expect replay.culprit().0.visit.bought < 3
      replay.advance(1.0)
    }
  }
}
