// Dealing a season's nights in turns, from the dealers' wish lists.
import calls
import time { Date }
import ./nights
import ./season { Deal, Season }

// Refuses a day on which the season can't be dealt.
pub fn deal_on(season: Season, day: Date, now: Moment) -> Deal {
  claim succeeds == (day <= season.terms.first_night and now < season.noon_on(day))
  claim if succeeds {
    result == Deal { day, at: season.noon_on(day), is_done: false }
  }

  if day > season.terms.first_night {
    latest = nights.day(season.terms.first_night)
    fail calls.invalid("The deal can't be later than {latest}, the first night.", field: "deal_day")
  }

  at = season.noon_on(day)
  if at <= now {
    fail calls.invalid("Noon on that day has already passed.", field: "deal_day")
  }

  Deal { day, at }
}
