// A season as it's saved. A form shows the message that follows each `where`.
import time { Date, TimeOfDay }
import tzdata
import zone { LocalTime, Zone }
import server/store
import ../share/terms { Terms }
import ./settlement { Settlement }

pub type SeasonName = Text
  where not it.is_blank() and it.char_count() <= 60, "Enter a name of up to 60 characters."

pub type Note = Text where it.char_count() <= 500, "Keep the note to 500 characters."

pub type Machines = Int
  where 1 <= it <= 1_000_000, "Enter from 1 to 1,000,000 machines, or leave this blank."

pub type Score = Int where 0 <= it <= 1_000, "Enter from 0 to 1,000 points."

// One dealer's points, with a score for each night in order.
pub data Ballot { scores: List<Score> }

pub fn Ballot.fits(self, terms: Terms) -> Bool {
  claim if result {
    @scores.size == time.days_between(terms.first_night, terms.last_night) + 1
      and @scores.sum(score => score) == terms.points
  }

  @scores.size == terms.night_count() and @scores.sum(score => score) == terms.points
}

pub spec fn Ballot.points_on(self, night: Int) -> Int { @scores.get(night) else 0 }

pub data Entry { dealer_id: Text, machines: Machines }

// The dealers who share a season's nights.
pub type Roster = List<Entry> where Set.of(it.map(entry => entry.dealer_id)).size == it.size

pub type Stage = draft | scoring | closed(Settlement)

pub data Season {
  name: SeasonName,
  note: Note,
  terms: Terms,
  roster: Roster = [],
  stage: Stage = :draft,
}
  where match stage {
    :draft => true
    :scoring => not roster.is_empty()
    :closed(settled) =>
      settled.credits.size == terms.night_count() and settled.obligations.size == roster.size
  }

pub fn Season.has_dealer(self, dealer_id: Str) -> Bool {
  // The rules and the code both call this, so only this claim would notice a mistake in it.
  claim result == any entry in @roster { entry.dealer_id == dealer_id }

  @roster.any(entry => entry.dealer_id == dealer_id)
}

// A dealer's position in the roster, which is also that of their obligation.
pub fn Season.position_of(self, dealer_id: Str) -> Size? {
  claim every position in 0..@roster.size {
    (result == position) == (@roster[position].dealer_id == dealer_id)
  }

  claim (result is none) == not @has_dealer(dealer_id)

  @roster.find_where(entry => entry.dealer_id == dealer_id)
}

pub fn Season.tonight(self, now: Moment) -> Date { night_at(now, @terms.zone) }

// Returns the earliest night that hasn't begun. In the daytime that's tonight.
pub fn Season.next_to_begin(self, now: Moment) -> Date {
  tonight = @tonight(now)
  if end_of_night <= local_time(now, @terms.zone).time.hour < start_of_night { return tonight }
  tonight.plus_days(1) else panic("the clock is before the year 9999")
}

// When a season's nights are to be dealt. `at` is noon on `day`, in the season's zone.
pub data Deal { day: Date, at: Moment, is_done: Bool = false }

// While a deal is `ahead`, there's still time to hand in a list or to move it. It's `due` from its
// noon until it has run.
pub type DealStatus = no_deal | ahead(Deal) | due(Deal) | done

// The nights that one dealer would work, with their favorite first.
pub data WishList { nights: List<Date> }

pub fn WishList.fits(self, terms: Terms) -> Bool {
  @nights.all(night => terms.has_night(night)) and Set.of(@nights).size == @nights.size
}

pub fn Season.noon_on(self, day: Date) -> Moment {
  noon = LocalTime { date: day, time: TimeOfDay.of(12, 0, 0) else never }
  match zone_named(@terms.zone).to_moment(noon) {
    :unique(moment) | :ambiguous(moment, _) | :skipped(_, moment) => moment
  }
}

// A night that a dealer holds. While they want cover, any other dealer may take it from them.
pub data Duty { dealer_id: Text, wants_cover: Bool = false }

// A change to a night, and who made it. A night that's open has no Duty. `as_coordinator` says that
// it was assigned or freed, which earlier releases didn't record. A turn of the deal is no person's
// doing, so its `user_id` is "".
pub data Event {
  at: Moment,
  user_id: Text,
  night: Date,
  was: Duty?,
  became: Duty?,
  as_coordinator: Bool = false,
  is_dealt: Bool = false,
}

// The saved name stays "now", so that earlier releases' history still opens.
pub Event is store.Row { became as "now" }

// A night begins at the first of these hours on its date, and is over at the second the next
// morning.
const start_of_night = 18
const end_of_night = 6

// Returns the earliest night that isn't over yet.
pub fn night_at(now: Moment, zone_name: Str) -> Date {
  local = local_time(now, zone_name)
  if local.time.hour >= end_of_night { return local.date }
  local.date.plus_days(-1) else panic("the clock is past the year 0")
}

fn local_time(now: Moment, zone_name: Str) -> LocalTime { zone_named(zone_name).to_local(now) }

fn zone_named(name: Str) -> Zone {
  tzdata.load(name) else panic("a season is only saved with a known zone")
}
