// A season's nights, and what dealers score them with. A form shows the message after each `where`.
import time { Date }

pub type Points = Int where 1 <= it <= 1_000, "Choose from 1 to 1,000 points."
pub type BaseCredit = Int where 1 <= it <= 1_000, "Choose a base credit from 1 to 1,000."

// `zone` is a name such as America/Chicago.
pub data Terms {
  first_night: Date,
  last_night: Date,
  zone: Text,
  points: Points = 100,
  base_credit: BaseCredit = 10,
}
  where first_night <= last_night, "The last night can't be before the first.",
    time.days_between(first_night, last_night) < 366, "A season can have at most 366 nights."

pub fn Terms.nights(self) -> List<Date> { @first_night.through(@last_night) }

pub fn Terms.night_count(self) -> Int { time.days_between(@first_night, @last_night) + 1 }

pub fn Terms.has_night(self, date: Date) -> Bool { @first_night <= date <= @last_night }

// Any closer to a night than this, giving it back could leave the hotline with nobody on it.
pub const days_of_notice = 7

pub fn has_notice(night: Date, tonight: Date) -> Bool {
  time.days_between(tonight, night) >= days_of_notice
}

// The day on which a night comes too close for notice. Any dealer can then claim it, if it's open.
pub fn first_day_without_notice(night: Date) -> Date {
  night.plus_days(1 - days_of_notice) else panic("a season is after the year 0")
}
