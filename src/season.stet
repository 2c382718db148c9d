// A season as it's saved. A form shows the message that follows each `where`.
import time { Date }
import tzdata
import ../share/limits { max_nights }
import ./settlement { Settlement }

pub type SeasonName = Text
  where not it.is_blank() and it.char_count() <= 60, "Enter a name of up to 60 characters."

pub type Note = Text where it.char_count() <= 500, "Keep the note to 500 characters."
pub type Points = Int where 1 <= it <= 1_000, "Choose from 1 to 1,000 points."
pub type BaseCredit = Int where 1 <= it <= 1_000, "Choose a base credit from 1 to 1,000."

pub type Machines = Int
  where 1 <= it <= 1_000_000, "Enter from 1 to 1,000,000 machines, or leave this blank."

// What the dealers score against. `zone` is a name such as America/Chicago.
pub data Terms {
  first_night: Date,
  last_night: Date,
  zone: Text,
  points: Points = 100,
  base_credit: BaseCredit = 10,
}
  where first_night <= last_night, "The last night can't be before the first.",
    time.days_between(first_night, last_night) < max_nights, "A season can have at most 366 nights."

pub fn Terms.nights(self) -> List<Date> { @first_night.through(@last_night) }

pub fn Terms.night_count(self) -> Int { time.days_between(@first_night, @last_night) + 1 }

pub fn Terms.has_night(self, date: Date) -> Bool { @first_night <= date <= @last_night }

pub type Score = Int where 0 <= it <= 1_000, "Enter from 0 to 1,000 points."

// One dealer's points, with a score for each night in order.
pub data Ballot { scores: List<Score> }

pub fn Terms.accepts(self, ballot: Ballot) -> Bool {
  ballot.scores.size == @night_count() and ballot.scores.sum(score => score) == @points
}

pub data Entry { dealer_id: Text, machines: Machines }

// The dealers who share a season's nights.
pub type Roster = List<Entry> where Set.of(it.map(entry => entry.dealer_id)).size == it.size

pub type Stage = draft | scoring | closed(Settlement)

pub data Season {
  name: SeasonName,
  note: Note,
  terms: Terms,
  roster: Roster = [],
  stage: Stage = :draft,
}
  where match stage {
    :draft => true
    :scoring => not roster.is_empty()
    :closed(settled) =>
      settled.credits.size == terms.night_count() and settled.obligations.size == roster.size
  }

pub fn Season.has_dealer(self, dealer_id: Str) -> Bool {
  @roster.any(entry => entry.dealer_id == dealer_id)
}

// A night that a dealer holds. While they want cover, any other dealer may take it from them.
pub data Duty { dealer_id: Text, wants_cover: Bool = false }

// A change to a night, and who made it. A night that's open has no Duty.
pub data Event { at: Moment, user_id: Text, night: Date, was: Duty?, now: Duty? }

// A night is named for the evening that it starts on, and is over at this hour of the next morning.
const end_of_night = 6

// Returns the earliest night that isn't over yet, which may be outside the season.
pub fn Terms.tonight(self, now: Moment) -> Date {
  zone = tzdata.load(@zone) else panic("a season is only saved with a known zone")
  local = zone.to_local(now)
  if local.time.hour >= end_of_night { return local.date }
  local.date.plus_days(-1) else panic("the clock is past the year 0")
}
