// The tests behind `State.rules`, which names each rule, in the same order and under the same
// headings. Most take the State from before and after a change, and look only at the rows that it
// touched.
import time { Date }
import server/backend { User }
import server/members { Members }
import server/private_rows
import ../share/terms { has_notice }
import ./access
import ./account
import ./history { max_changes }
import ./nights
import ./season { Deal, Roster, Score, Season }
import ./settlement
import ./standings
import ./state { Ballots, Duties, State }

// ## Names

pub fn names_are_distinct(before: State, after: State) -> Bool {
  after.names.all_new_values(
    before.names,
    name => account.key_of(name),
    key => after.names.all().values().count(name => account.key_of(name) == key) == 1,
  )
}

// ## Seasons

pub fn terms_are_kept(before: State, after: State) -> Bool {
  after.seasons.all_changes(before.seasons, (_, old_season, new_season) => {
    was = old_season else return true
    season = new_season else return true
    was.stage is :draft or (season.stage is not :draft and season.terms == was.terms)
  })
}

pub fn settlements_are_kept(before: State, after: State) -> Bool {
  after.seasons.all_changes(before.seasons, (_, old_season, new_season) => {
    was = old_season else return true
    if was.stage is not :closed(_) { return true }
    new_season is some(season) and season.stage == was.stage and season.roster == was.roster
  })
}

// This and the next two rules work the figures out for themselves, so a slip in `settle` or in
// what's passed to it isn't repeated here.
pub fn credits_follow_scores(before: State, after: State) -> Bool {
  after.seasons.all_changes(before.seasons, (season_id, old_season, new_season) => {
    // Once it's closed, the other rules fix its credits, terms, roster and ballots.
    if old_season?.stage is some(:closed(_)) { return true }
    season = new_season else return true
    :closed(settled) = season.stage else return true
    is_sum_of_scores(settled.credits, after.ballots, season_id, season)
  })
}

fn is_sum_of_scores(credits: [Int], ballots: Ballots, season_id: Str, season: Season) -> Bool {
  claim result == every night, credit in credits {
    credit
      == season.terms.base_credit + season.roster.sum(
        entry => access.saved_points(ballots, season_id, entry.dealer_id, night)
      )
  }

  every night, credit in credits {
    credit
      == season.terms.base_credit
        + season.roster.sum(entry => points_on(ballots, season_id, entry.dealer_id, night))
  }
}

fn points_on(ballots: Ballots, season_id: Str, dealer_id: Str, night: Int) -> Score {
  sealed = ballots.get((season_id, dealer_id)) else return 0
  ballot = sealed.read(private_rows.read_as(dealer_id)) else return 0
  ballot.scores[night]
}

pub fn obligations_follow_sales(before: State, after: State) -> Bool {
  after.seasons.all_new_values(
    before.seasons,
    season => (season.stage, season.roster),
    ((stage, roster)) => {
      :closed(settled) = stage else return true
      (total, all_sold) = (settled.credits.sum(), roster.sum(entry => entry.machines))
      settled.obligations.sum() == total and every i, owed in settled.obligations {
        (owed - 1) * all_sold < total * roster[i].machines < (owed + 1) * all_sold
      }
    },
  )
}

pub fn leftovers_are_fair(before: State, after: State) -> Bool {
  after.seasons.all_new_values(
    before.seasons,
    season => (season.stage, season.roster),
    ((stage, roster)) => {
      :closed(settled) = stage else return true
      is_rounded_fairly(settled.obligations, settled.credits.sum(), roster)
    },
  )
}

fn is_rounded_fairly(obligations: [Int], total: Int, roster: Roster) -> Bool {
  require obligations.size == roster.size
  claim result
    == settlement.is_best_rounding(obligations, total, roster.map(entry => Int(entry.machines)))

  all_sold = roster.sum(entry => entry.machines)
  shortfalls =
    List.filled_by(roster.size, i => total * roster[i].machines - obligations[i] * all_sold)
  every i, own in shortfalls {
    every j, other in shortfalls {
      own + all_sold > other or (own + all_sold == other and i < j)
    }
  }
}

// ## Ballots

pub fn ballots_are_own(before: State, after: State, user_id: Str) -> Bool {
  after.ballots.all_changes(before.ballots, ((season_id, dealer_id), _, ballot) => {
    // A ballot is only removed along with its season.
    season = after.seasons.get(season_id) else return ballot is none
    ballot is not none
      and dealer_id == user_id
      and season.stage is :scoring
      and season.has_dealer(dealer_id)
  })
}

pub fn ballots_go_with_season(before: State, after: State) -> Bool {
  after.seasons.all_changes(before.seasons, (season_id, _, new_season) => {
    new_season is not none or after.ballots.count_under(season_id) == 0
  })
}

pub fn ballots_are_complete(before: State, after: State) -> Bool {
  after.ballots.all_changes(before.ballots, ((season_id, dealer_id), _, new_ballot) => {
    sealed = new_ballot else return true
    sealed.read(private_rows.read_as(dealer_id)) is some(ballot)
      and after.seasons.get(season_id) is some(season)
      and ballot.fits(season.terms)
  })
}

// ## Nights

pub fn first_claims_are_kept(before: State, after: State) -> Bool {
  after.duties.all_changes(before.duties, (_, old_duty, new_duty) => {
    was = old_duty else return true
    duty = new_duty else return true
    duty.dealer_id == was.dealer_id or was.wants_cover
  })
}

// This holds for coordinators too. Otherwise one could mark a night as offered, and anyone could
// then take it.
pub fn cover_requests_are_own(before: State, after: State, user_id: Str) -> Bool {
  after.duties.all_changes(before.duties, (_, old_duty, new_duty) => {
    duty = new_duty else return true
    had_asked = old_duty is some(was) and was.dealer_id == duty.dealer_id and was.wants_cover
    duty.wants_cover == had_asked or duty.dealer_id == user_id
  })
}

pub fn duties_are_own(before: State, after: State, user_id: Str) -> Bool {
  after.duties.all_changes(before.duties, ((season_id, _), old_duty, new_duty) => {
    if is_being_dealt(before, after, season_id) { return true }
    if new_duty is some(duty) { duty.dealer_id == user_id } else { old_duty?.dealer_id == user_id }
  })
}

pub fn duties_change_in_time(before: State, after: State, now: Moment) -> Bool {
  after.duties.all_changes(before.duties, ((season_id, date), _, new_duty) => {
    season = after.seasons.get(season_id) else return false
    date >= season.next_to_begin(now)
      and (new_duty is not none or has_notice(date, season.tonight(now)))
  })
}

// A dealer has to still owe without this night, so one change can't slip several past the limit.
// The deal goes turn by turn, so `deals_lead_toward_zero` tests that each of its dealers still
// owed.
pub fn far_nights_are_owed(before: State, after: State, now: Moment) -> Bool {
  after.duties.all_changes(before.duties, ((season_id, date), old_duty, new_duty) => {
    (none, some(duty)) = (old_duty, new_duty) else return true
    if is_being_dealt(before, after, season_id) { return true }
    season = after.seasons.get(season_id) else return false
    not has_notice(date, season.tonight(now))
      or (season.stage is :closed(_)
        and season.has_dealer(duty.dealer_id)
        and left_without(after.duties, season_id, season, duty.dealer_id, date) > 0)
  })
}

// What one dealer would have left to cover if they didn't hold this night. The rule works this out
// for itself, so a slip in the standings isn't repeated here.
pub fn left_without(
  duties: Duties,
  season_id: Str,
  season: Season,
  dealer_id: Str,
  date: Date,
) -> Int {
  require season.stage is :closed(_) and season.has_dealer(dealer_id)

  :closed(settled) = season.stage else never
  position = season.roster.find_where(entry => entry.dealer_id == dealer_id) else never
  settled.obligations[position] - other_credits(duties, season_id, season, dealer_id, date).sum()
}

// The credit that each night but this one brings the dealer, which is 0 unless they hold it.
fn other_credits(
  duties: Duties,
  season_id: Str,
  season: Season,
  dealer_id: Str,
  date: Date,
) -> List<Int> {
  :closed(settled) = season.stage else return []
  dates = season.terms.nights()
  List.filled_by(dates.size, i => {
    is_held = dates[i] != date and duties.get((season_id, dates[i]))?.dealer_id == dealer_id
    if is_held { settled.credits[i] } else { 0 }
  })
}

// For an open night, the rule goes by the very figure that the dealer is shown.
pub proof fn left_is_as_shown(db: State, user: User, season_id: Str, season: Season, date: Date) {
  require season.has_dealer(user.id)
  claim if season.stage is :closed(_) and db.duties.row((season_id, date)) is none {
    standings.still_owes(db, user, season_id, season)
      == (left_without(db.duties, season_id, season, user.id, date) > 0)
  }

  claim if season.stage is :closed(_)
      and db.duties.row((season_id, date)) is none
      and season.position_of(user.id) is some(position)
      and standings.left_of(db, season_id, season, position) returns left {
    left == left_without(db.duties, season_id, season, user.id, date)
  }

  if db.duties.row((season_id, date)) is not none { return }
  listed = nights.nights_of(db, season_id, season)
  prove other_credits(db.duties, season_id, season, user.id, date)
    == listed.map(night => standings.credit_for(night, user.id))
  prove other_credits(db.duties, season_id, season, user.id, date).sum()
    == listed.sum(night => standings.credit_for(night, user.id))
}

pub fn disabled_get_no_nights(before: State, after: State, accounts: Members, now: Moment) -> Bool {
  after.duties.all_changes(before.duties, ((season_id, date), _, new_duty) => {
    duty = new_duty else return true
    season = after.seasons.get(season_id) else return false
    accounts.get(duty.dealer_id)?.disabled != true or date < season.tonight(now)
  })
}

// ## Deals

pub fn deals_are_set_in_time(before: State, after: State, now: Moment) -> Bool {
  after.deals.all_changes(before.deals, (season_id, old_deal, new_deal) => {
    if is_being_dealt(before, after, season_id) { return true }
    (some(deal), some(season)) = (new_deal, after.seasons.get(season_id)) else return false
    (old_deal is not none or before.seasons.get(season_id)?.stage is some(:scoring))
      and season.stage is :closed(_)
      and not deal.is_done
      and now < deal.at
      and deal.at == season.noon_on(deal.day)
      and deal.day <= season.terms.first_night
  })
}

pub fn deals_are_only_put_off(
  before: State,
  after: State,
  now: Moment,
  is_coordinator: Bool,
) -> Bool {
  after.deals.all_changes(before.deals, (_, old_deal, new_deal) => {
    (some(was), some(deal)) = (old_deal, new_deal) else return true
    (deal.day, deal.at) == (was.day, was.at)
      or (is_coordinator and now < was.at and was.day < deal.day)
  })
}

pub fn deals_are_held_once(before: State, after: State, now: Moment, is_coordinator: Bool) -> Bool {
  after.deals.all_changes(before.deals, (_, old_deal, new_deal) => {
    was = old_deal else return true
    deal = new_deal else return false
    if was.is_done { return false }
    not deal.is_done
      or (deal == Deal { ..was, is_done: true } and (now >= was.at or is_coordinator))
  })
}

// Whether this change is the season's deal.
fn is_being_dealt(before: State, after: State, season_id: Str) -> Bool {
  before.deals.get(season_id)?.is_done == false and after.deals.get(season_id)?.is_done == true
}

// This holds for a coordinator's early deal too.
pub fn deals_follow_wishes(before: State, after: State, now: Moment) -> Bool {
  after.duties.all_changes(before.duties, ((season_id, date), old_duty, new_duty) => {
    if not is_being_dealt(before, after, season_id) { return true }
    (none, some(duty)) = (old_duty, new_duty) else return false
    before.wish_lists.get((season_id, duty.dealer_id)) is some(sealed)
      and sealed.read(private_rows.read_as(duty.dealer_id)) is some(list)
      and list.nights.has(date)
      and after.seasons.get(season_id) is some(season)
      and date >= season.next_to_begin(now)
  })
}

// The rows don't say which night came first. But if any order will do, so will smallest first.
pub fn deals_lead_toward_zero(before: State, after: State) -> Bool {
  after.deals.all_changes(before.deals, (season_id, _, _) => {
    if not is_being_dealt(before, after, season_id) { return true }
    season = after.seasons.get(season_id) else return false
    :closed(settled) = season.stage else return false
    all_nights = nights.nights_of(after, season_id, season)
    for i, entry in season.roster {
      own = all_nights.filter(night => night.holder?.id == entry.dealer_id)
      dealt = own.filter(night => not before.duties.has((season_id, night.date)))
      var left = settled.obligations[i] - own.sum(it => it.credit) + dealt.sum(it => it.credit)
      for night in dealt.sorted_by(it => it.credit) {
        if (left - night.credit).abs() >= left.abs() { return false }
        left -= night.credit
      }
    }

    true
  })
}

pub fn claims_wait_for_deal(before: State, after: State) -> Bool {
  after.duties.all_changes(before.duties, ((season_id, _), old_duty, _) => {
    old_duty is not none or after.deals.get(season_id)?.is_done != false
  })
}

// ## Wish lists

pub fn wish_lists_are_own(before: State, after: State, user_id: Str, now: Moment) -> Bool {
  after.wish_lists.all_changes(before.wish_lists, ((season_id, dealer_id), _, new_list) => {
    dealer_id == user_id
      and new_list?.owner == user_id
      and after.seasons.get(season_id)?.has_dealer(dealer_id) == true
      and after.deals.get(season_id) is some(deal)
      and not deal.is_done
      and now < deal.at
  })
}

pub fn wish_lists_fit(before: State, after: State) -> Bool {
  after.wish_lists.all_changes(before.wish_lists, ((season_id, dealer_id), _, new_list) => {
    sealed = new_list else return true
    sealed.read(private_rows.read_as(dealer_id)) is some(list)
      and after.seasons.get(season_id) is some(season)
      and list.fits(season.terms)
  })
}

// ## Reminders

// A reminder's time is never removed, since that would let another through within the hour.
pub fn reminders_are_spaced(
  before: State,
  after: State,
  now: Moment,
  is_coordinator: Bool,
) -> Bool {
  after.reminders.all_changes(before.reminders, (_, old_time, new_time) => {
    if not is_coordinator or new_time != now { return false }
    last = old_time else return true
    now - last >= 1h
  })
}

// ## History

pub fn history_is_bounded(before: State, after: State) -> Bool {
  after.history.all_changes(before.history, ((season_id, _), _, new_event) => {
    event = new_event else return true
    after.history.count_by(it => it.by_author, (season_id, event.night, event.user_id))
      <= max_changes
  })
}

// ## For `State.invariants`

pub fn duties_are_in_season(before: State, after: State) -> Bool {
  after.duties.all_changes(before.duties, ((season_id, date), _, new_duty) => {
    duty = new_duty else return true
    after.seasons.get(season_id) is some(season)
      and season.stage is :closed(_)
      and season.terms.has_night(date)
      and season.has_dealer(duty.dealer_id)
  })
}
