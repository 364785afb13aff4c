// Closing time: the day's receipt, and the caption of its best avalanche.
import icons { Icon }
import ./counters { Figure }
import ./game
import ./rules/fruit { Grade }
import ./rules/tally { sold_as, takings, tally }
import ./wording { countdown, dollars }

table verdict(stars: Size) -> Str {
  0    => "The landlord would like a word."
  1    => "That pays the rent."
  2    => "A good day's trade."
  else => "The talk of the high street."
}

pub view Stars(count: Size) {
  <span class="stars" role="img" aria-label="{count} of 3 stars">
    for star in 0..3 {
      <span class.met={star < count}><Icon name={icons.star}/></span>
    }
  </span>
}

pub view Receipt() {
  live cents = takings(game.shop.stock.oranges)
  live stars = game.day.stars_for(@cents)

  <section class="panel receipt">
    <h1 tabindex="-1" autofocus>"{game.day.title}, closing time"</h1>
    <Stars count={@stars}/>
    <p class="verdict">
      {verdict(@stars)} if game.is_new_record { <b>" A new record!"</b> }
    </p>
    <dl class="lines" id="sales">
      for grade in [Grade.prime, :good, :tired] {
        sold = sold_as(game.shop.stock.oranges, grade)
        <Figure label="{sold} {grade.name} at {grade.cents}¢" amount={dollars(sold * grade.cents)}/>
      }
      <Figure label="Takings" amount={dollars(@cents)}/>
    </dl>
    <Stocktake/>
    <div class="choices">
      if game.day.next() is some(next) {
        <button class="primary" on.click={game.open_shop(next)}>"On to {next.title}"</button>
      }
      <button on.click={game.open_shop(game.day)}>"Play again"</button>
      <button on.click={game.show_welcome()}>"The week"</button>
    </div>
  </section>
}

view Stocktake() {
  stock = game.shop.stock
  counts = tally(stock.oranges)

  <dl class="lines" id="stocktake">
    <Figure label="Sold" amount="{counts.sold}"/>
    <Figure label="Still stacked" amount="{counts.stacked}"/>
    <Figure label="Still crated" amount="{counts.crated}"/>
    if counts.held > 0 { <Figure label="Still in your hand" amount="{counts.held}"/> }
    <Figure label="Fell on the floor" amount="{stock.count(:discarded(:fell))}"/>
    <Figure label="Binned for mold" amount="{stock.count(:discarded(:moldy))}"/>
    <Figure label="No room in the crates" amount="{stock.count(:discarded(:no_room))}"/>
    <Figure label="Oranges in all" amount="{stock.oranges.size}"/>
  </dl>
  <PutOff/>
}

pub view PutOff() {
  if game.shop.put_off > 0 {
    <p class="verdict">"Mold drove away {game.shop.put_off.with_noun("shopper")}."</p>
  }
}

pub view ReplayCaption() {
  live day = game.highlight?.day.title else "the day"

  <p class="caption">
    if game.best_avalanche is some(best) {
      <strong>"Best avalanche: {best.fallen.size.with_noun("orange")}"</strong>
      "Courtesy of {best.culprit.shopper.title}, {countdown(best.tick)} into {@day}"
    } else {
      <strong>"Not one avalanche"</strong>
      "There's nothing to replay, and the floor is spotless"
    }
  </p>
}
