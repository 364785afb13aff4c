// The best takings for each day, and the best week's score, which the browser keeps.
import json { Json }
import storage
import ./rules/days { Day }

// These are in cents, and `best` goes by the day's name.
data Records { best: Map<Text, u32> = Map(), best_week: u32? = none }
Records is Json

live saved = storage.slot("never-the-top-orange.records", Records {})

pub fn best_on(day: Day) -> Int? { Int(try @saved.value.best.get(day.name)) }

pub fn stars_on(day: Day) -> Size { day.stars_for(best_on(day) else 0) }

// Returns whether these takings beat an earlier record.
pub fn enter(day: Day, cents: Int) -> Bool {
  @saved.change(records => {
    before = records.best.get(day.name)
    records.best[day.name] = max(u32(cents), before else 0)
    before is some(record) and cents > record
  })
}

pub fn best_week() -> Int? { Int(try @saved.value.best_week) }

// Returns whether this score beats an earlier record.
pub fn enter_week(cents: Int) -> Bool {
  @saved.change(records => {
    before = records.best_week
    records.best_week = max(u32(cents), before else 0)
    before is some(record) and cents > record
  })
}
