// The figures above and below the picture.
import icons { Icon }
import ./game
import ./rules/tally { takings, tally }
import ./rules/week { Week }
import ./wording { countdown, dollars }

pub view Clock() {
  live ticks_left = game.shop.closing_tick() - game.shop.tick

  <div class="clock" class.late={@ticks_left <= 100}>
    <h1>{game.day.title}</h1>
    <span role="timer" aria-label="Time until closing">{countdown(@ticks_left)}</span>
  </div>
}

pub view Till() {
  live cents = takings(game.shop.stock.oranges)
  live goals = game.shop.plan.goals

  <div class="till">
    <strong id="takings">{dollars(@cents)}</strong>
    <div class="goals">
      <div class="progress" style.width="{min(100, @cents * 100 / @goals[2])}%"></div>
      for goal in @goals {
        <span class="goal" class.met={@cents >= goal} style.left="{goal * 100 / @goals[2]}%">
          <Icon name={icons.star}/>
          <small>"${goal / 100}"</small>
        </span>
      }
    </div>
  </div>
}

pub view WeekTill(week: Week) {
  <div class="till week-till">
    <span><small>"Till "</small><strong id="till">{dollars(week.till())}</strong></span>
    <button
      id="deliveries"
      class="tool"
      class.stopped={not week.takes_deliveries}
      aria-label={if week.takes_deliveries { "Stop deliveries" } else { "Restart deliveries" }}
      data-tip="Stop or restart deliveries"
      data-tip-keys="C"
      on.click={game.toggle_deliveries()}
    >
      <Icon name={icons.truck}/>
      <span>
        if week.takes_deliveries { "Stop" } else { "Restart" }
        <span class="noun">" deliveries"</span>
      </span>
    </button>
    if game.is_morning {
      <button class="primary" on.click={game.open_for_the_day()}>"Open the shop"</button>
    }
  </div>
}

pub view Figure(label: Str, amount: Str) {
  <div><dt>{label}</dt><dd>{amount}</dd></div>
}

pub view Ledger() {
  live counts = tally(game.shop.stock.oranges)

  <dl class="figures" id="ledger">
    <Figure label="Crated" amount="{@counts.crated}"/>
    <Figure label="Stacked" amount="{@counts.stacked}"/>
    <Figure label="Held" amount="{@counts.held}"/>
    <Figure label="Sold" amount="{@counts.sold}"/>
    <Figure label="Discarded" amount="{@counts.discarded}"/>
  </dl>
}

pub view Supplies() {
  live next_crate = match game.shop.ticks_until_crate() {
    none => "none"
    some(_) if game.week is some(week) and not week.takes_deliveries => "off"
    some(ticks) => countdown(ticks)
  }

  <dl class="figures" id="supplies">
    <Figure label="Wedges" amount="{game.shop.stock.wedges_left()}"/>
    <Figure label="Next crate" amount={@next_crate}/>
  </dl>
}
