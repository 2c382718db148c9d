// All that the screen knows about a season whose scoring has closed, and what follows from it.
import time { Date }
import ../../src/nights { Night }
import ../../src/scoring { Sheet }
import ../../src/seasons { Overview }
import ../../src/standings { Standing }
import ./words

// `my_scores` has one for each of the `nights`.
pub data Board {
  overview: Overview,
  nights: List<Night>,
  dealers: List<Standing>,
  my_scores: Sheet,
}

// An offered night is another dealer's, who wants cover. Nobody has a missed one, and it's too
// late for the user to fill it.
pub type Status = open | mine | offered | taken | missed

// This is none for a coordinator who isn't one of the dealers.
pub fn Board.me(self) -> Standing? { @dealers.first_where(dealer => dealer.is_me) }

// When the deal is due, if it's still to come.
pub fn Board.coming_deal(self) -> Text? {
  if @overview.season.phase is not :wishing { return none }
  words.noon(try @overview.deal_day, @overview.season.details.terms)
}

pub fn Board.is_over(self, night: Night) -> Bool { night.date < @overview.tonight }

pub fn Board.has_begun(self, night: Night) -> Bool { night.date < @overview.next_to_begin }

// A coordinator can still find someone for a night that's under way.
fn Board.is_too_late(self, night: Night) -> Bool {
  if @overview.may_manage { @is_over(night) } else { @has_begun(night) }
}

pub fn Board.is_mine(self, night: Night) -> Bool {
  night.holder is some(holder) and holder.id == @me()?.id
}

pub fn Board.wants_cover(self, night: Night) -> Bool {
  night.holder?.wants_cover == true and not @is_too_late(night)
}

pub fn Board.status(self, night: Night) -> Status {
  if @is_mine(night) { return :mine }
  if @wants_cover(night) { return :offered }
  if night.holder is not none { return :taken }
  if @is_too_late(night) { :missed } else { :open }
}

pub fn Board.open_nights(self) -> List<Night> { @nights.filter(night => @status(night) is :open) }

pub fn Board.my_points(self, night: Night) -> Int {
  position = @nights.find_where(it => it.date == night.date) else return 0
  (@my_scores.get(position) else none) else 0
}

// The nights that have these dates, in that order.
pub fn Board.nights_on(self, dates: [Date]) -> List<Night> {
  first = @overview.season.details.terms.first_night
  dates.filter_map(date => @nights.get(time.days_between(first, date)))
}

// Each night that the dealer put no points on, highest credit first, and then earliest.
pub fn Board.unscored_nights(self) -> List<Date> {
  unscored = @nights.filter(night => @my_points(night) == 0)
  unscored.sorted_by(night => (-night.credit, night.date)).map(night => night.date)
}

const suggestion_count = 4

// Picks open nights that the dealer put no points on. Those that fit in what they still owe come
// first, largest first, and then those that would go over it the least.
pub fn Board.suggestions(self) -> List<Night> {
  left = @me()?.left else 0
  if left <= 0 or @coming_deal() is not none { return [] }
  var found = @open_nights().filter(night => @my_points(night) == 0 and not @has_begun(night))
  found.sort_by(night => (night.credit > left, (left - night.credit).abs()))
  found.truncate(suggestion_count)
  found
}
