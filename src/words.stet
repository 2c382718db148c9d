// How the server words dates and amounts, in its mail and its refusals.
import time { Date }
import zone
import ./season { Deal, Season }

// As in "Thu, Mar 18".
pub fn day(date: Date) -> Text { zone.format("%a, %b %-d", date.start_of_day()) }

// As in "noon on Fri, Mar 5 (America/Chicago)".
pub fn time_of(deal: Deal, season: Season) -> Text {
  "noon on {day(deal.day)} ({season.terms.zone})"
}

pub fn credits(amount: Int) -> Text { amount.with_noun("credit", "credits") }
