// A week's evenings: each day's receipt, and the summary after the last.
import fields
import extra/data_table
import ./counters { Figure, Ledger }
import ./game
import ./receipt { PutOff, Stars }
import ./rules/books { stars_for_week }
import ./rules/days { Day }
import ./rules/week { Week }
import ./wording { dollars }

table verdict(stars: Size) -> Str {
  0    => "You kept the doors open."
  1    => "A modest living."
  2    => "A good week's trade."
  else => "The talk of the high street."
}

pub view WeekReceipt(week: Week) {
  account = week.account()

  <section class="panel receipt">
    <h1 tabindex="-1" autofocus>"{week.day().title}, closing time"</h1>
    <dl class="lines" id="account">
      <Figure label="This morning's till" amount={dollars(account.morning)}/>
      <Figure label="Sales" amount="+{dollars(account.sales)}"/>
      <Figure label="Juice" amount="+{dollars(account.juice)}"/>
      <Figure label="Crates ({account.crates})" amount="−{dollars(account.cost_of_crates())}"/>
      <Figure
        label={if week.is_broke() { "Rent (unpaid)" } else { "Rent" }}
        amount="−{dollars(account.rent)}"
      />
      <Figure label="This evening's till" amount={dollars(account.till())}/>
    </dl>
    if week.is_broke() {
      <p class="verdict">
        "The till can't pay {dollars(week.rent_due())} of rent, so the week is over."
      </p>
    }
    <PutOff/>
    <h2>"Oranges this week"</h2>
    <Ledger/>
    <div class="choices">
      if week.tomorrow() is some(morning) {
        <button class="primary" on.click={game.begin_morning(morning)}>
          "On to {morning.day().title}"
        </button>
        <button on.click={game.show_welcome()}>"Back to the first screen"</button>
      } else {
        <button class="primary" on.click={game.show_summary()}>"Sum up the week"</button>
      }
    </div>
  </section>
}

pub view Summary(week: Week) {
  <section class="panel receipt summary">
    <h1 tabindex="-1" autofocus>"The week's end"</h1>
    if week.score() is some(score) {
      <Stars count={stars_for_week(score)}/>
      <p class="verdict">
        {verdict(stars_for_week(score))} if game.is_new_record { <b>" A new record!"</b> }
      </p>
    } else {
      <p class="verdict">"{week.day().title}'s rent went unpaid, so there's no score."</p>
    }
    <dl class="lines" id="result">
      <Figure
        label={if week.is_broke() { "Left in the till" } else { "Score" }}
        amount={dollars(week.till())}
      />
    </dl>
    <Days week={week}/>
    <Ledger/>
    <div class="choices">
      <button class="primary" on.click={game.show_welcome()}>"Back to the first screen"</button>
    </div>
  </section>
}

data Line { day: Text, sales: Text, juice: Text, crates: Text, rent: Text, till: Text }
Line is fields.Fields

fn lines_of(week: Week) -> List<Line> {
  days = week.days()
  List.filled_by(days.size, index => Line {
    day: Day.all[index].title.first_bytes(3),
    sales: dollars(days[index].sales),
    juice: dollars(days[index].juice),
    crates: dollars(days[index].cost_of_crates()),
    rent: dollars(days[index].rent),
    till: dollars(days[index].till()),
  })
}

// Each line's till follows from the one above, so they can't be sorted.
view Days(week: Week) {
  live columns = ["Day", "Sales", "Juice", "Crates", "Rent", "Till"].map(
    label => data_table.column(label.lower_ascii(), label, sortable: false, numeric: label != "Day")
  )

  live days = data_table.table(lines_of(week), line => line.day, @columns)

  <data_table.Table table={@days} label="The week's days" cards={false}/>
}
