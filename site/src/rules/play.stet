// A single day or a week, for the code that runs the shop in the same way for both.
import ./days { Day }
import ./grocer { Move }
import ./shop { Event, Request, Shop }
import ./week { Week }

pub type Play = single(Day, Shop) | week(Week)

pub fn Play.day(self) -> Day {
  match self {
    :single(day, _) => day
    :week(week) => week.day()
  }
}

pub fn Play.shop(self) -> read Shop {
  match self {
    :single(_, shop) => shop
    :week(week) => week.shop
  }
}

pub fn Play.advance(edit self) -> List<Event> {
  match edit self {
    :single(_, shop) => shop.advance()
    :week(week) => week.advance()
  }
}

pub fn Play.grant(edit self, request: Request) -> Move? {
  match edit self {
    :single(_, shop) => shop.grant(request)
    :week(week) => week.grant(request)
  }
}
