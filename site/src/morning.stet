// A week's morning: the forecast, what's on each display, and what can be done before opening.
import widgets/dialog
import ./counters { Figure }
import ./game
import ./rules/books { crate_price, display_rent }
import ./rules/days { outlook }
import ./rules/tally { census, juice_offer, juice_price }
import ./rules/week { Week }
import ./wording { countdown, dollars }

pub view MorningBar(week: Week) {
  shop = week.shop

  <section class="morning" aria-label="Before opening">
    <div class="plans">
      <p class="forecast">
        <b>{outlook(week.day())}</b>
        " Open for {countdown(shop.closing_tick())}, with "
        if week.takes_deliveries {
          "a delivery due every {shop.plan.seconds_between_crates} seconds. "
        } else {
          "deliveries stopped until you restart them. "
        }
        "Tonight's rent is {dollars(week.rent_due())}."
      </p>
      <div class="choices">
        <button id="buy" on.click={game.buy_crate()}>
          "Buy a crate " <small>{dollars(crate_price)}</small>
        </button>
        if week.next_width() is some(width) {
          <button id="add" on.click={offer_display(width, week.rent_due())}>
            "Add a display " <small>"{dollars(display_rent)} rent a day"</small>
          </button>
        }
      </div>
    </div>
    <ul class="displays">
      for display in 0..shop.displays.size { <DisplayCard display={display}/> }
    </ul>
  </section>
}

view DisplayCard(display: Size) {
  stock = game.shop.stock
  pile = stock.piles.get(display) else return
  fruit = census(stock.oranges, display)

  <li>
    <h2>"No. {display + 1} " <small>"{pile.width} wide"</small></h2>
    <button aria-label="Clear display {display + 1}" on.click={offer_to_clear(display)}>
      "Clear"
    </button>
    <dl>
      <Figure label="Prime" amount="{fruit.prime}"/>
      <Figure label="Good" amount="{fruit.good}"/>
      <Figure label="Tired" amount="{fruit.tired}"/>
      <Figure label="Spotted/moldy" amount="{fruit.spoiled}"/>
    </dl>
  </li>
}

action offer_display(width: Int, rent: Int) {
  skip if running

  detail = "It comes bare, and stays for the rest of the week. Its rent is {dollars(display_rent)} "
    + "a day, which would make tonight's {dollars(rent + display_rent)}."
  if await dialog.confirm("Add a display that's {width} wide?", detail: detail, accept: "Add it") {
    game.add_display()
  }
}

action offer_to_clear(display: Size) {
  skip if running

  offer = juice_offer(game.shop.stock.oranges, display)
  title = "Clear display {display + 1} for {dollars(offer)}?"
  detail = "The juicer pays {juice_price}¢ for each orange that's neither spotted nor moldy. "
    + "The rest are binned, and any wedges come back."
  if await dialog.confirm(title, detail: detail, accept: "Clear it", is_destructive: true) {
    game.clear_display(display)
  }
}
