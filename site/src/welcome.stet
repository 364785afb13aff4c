// The first screen: the title, the days to choose from, and the whole week.
import widgets/dialog
import ./game
import ./guide { Guide }
import ./receipt { Stars }
import ./records
import ./rules/books { stars_for_week, starting_till }
import ./rules/days { Day }
import ./saved_week
import ./wording { dollars }

pub view Welcome() {
  var chosen = Day.all.first_where(day => records.stars_on(day) == 0) else :saturday

  <section class="panel welcome">
    <h1>"Never the " <em>"Top"</em> " Orange"</h1>
    <p class="verdict">"Shoppers always want the one that's holding up the others."</p>
    if saved_week.is_lost {
      <p role="alert">"Your saved week couldn't be read, so it's been dropped."</p>
    }
    <div class="day-chooser" role="group" aria-label="Day">
      for day in Day.all {
        <button aria-pressed={day == @chosen} on.click={@chosen = day}>
          <b>{day.title}</b>
          <Stars count={records.stars_on(day)}/>
          <small>{records.best_on(day).map(dollars) else "not played"}</small>
        </button>
      }
    </div>
    <p class="forecast">{@chosen.forecast}</p>
    <div class="choices">
      <button class="primary" autofocus on.click={game.open_shop(@chosen)}>"Open the shop"</button>
    </div>
    <WholeWeek/>
    <Guide/>
  </section>
}

view WholeWeek() {
  <div class="whole-week">
    if saved_week.offered is some(morning) {
      <div class="choices">
        <button on.click={game.adopt_and_begin_week(morning)}>"Carry on the week"</button>
      </div>
      <p id="saved-week">
        "It's {morning.day().title} morning, with {dollars(morning.till)} in the till."
      </p>
    }
    <div class="choices">
      <button on.click={start_week()}>"Keep the shop for a week"</button>
    </div>
    if records.best_week() is some(best) {
      <p id="best-week">"Your best week: {dollars(best)}" <Stars count={stars_for_week(best)}/></p>
    } else {
      <p>"Start with {dollars(starting_till)}. The fruit and the money are yours."</p>
    }
  </div>
}

action start_week() {
  skip if running

  if saved_week.offered is some(morning) {
    detail = "That one has got to {morning.day().title} morning, and would be lost."
    title = "Replace your saved week?"
    if not await dialog.confirm(title, detail: detail, accept: "Replace it", is_destructive: true) {
      return
    }
  }

  game.save_and_begin_week()
}
