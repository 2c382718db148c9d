// What a dealer can do with a night.
import calls
import time { Date }
import server/backend { Tx, User }
import ../share/terms { days_of_notice, first_day_without_notice, has_notice }
import ./access
import ./account
import ./history
import ./nights { check_night, Holder }
import ./rules
import ./season { Duty, Season }
import ./season_mail
import ./standings
import ./state { State }
import ./words

// Changes take effect one at a time, so the second of two claims finds the first one saved.
export mutation claim_night(user: User, edit db: State, edit tx: Tx, season_id: Text, date: Date) {
  // The rules would all hold if every claim were refused, so this says exactly when one is
  // accepted.
  claim succeeds
    == (old db.seasons.row(season_id) is some(found)
      and found.has_dealer(user.id)
      and found.stage is :closed(_)
      and found.terms.first_night <= date <= found.terms.last_night
      and date >= found.next_to_begin(tx.now)
      and history.has_changes_left(old db, season_id, date, user.id)
      and match old db.duties.row((season_id, date)) {
        some(duty) => duty.wants_cover and duty.dealer_id != user.id
        none => time.days_between(found.tonight(tx.now), date) < 7
          or standings.still_owes(old db, user, season_id, found)
      }
      and if old db.deals.row(season_id) is some(deal) and not deal.is_done {
        old db.duties.row((season_id, date)) is not none and tx.now < deal.at
      })

  // It's saved in the claimer's name, and no other night changes hands.
  claim if succeeds {
    db.duties.row((season_id, date)) == Duty { dealer_id: user.id, wants_cover: false }
      and db.duties.differs_only_at(old db.duties, (season_id, date))
  }

  // Nobody gets an open night ahead of the deal, even if they're a coordinator.
  claim if succeeds and old db.duties.row((season_id, date)) is none {
    db.deals.row(season_id)?.is_done != false
  }

  // An open night that's far off only goes to a dealer who would be short without it.
  claim if succeeds and old db.duties.row((season_id, date)) is none {
    old db.seasons.row(season_id) is some(found)
      and (time.days_between(found.tonight(tx.now), date) < 7
        or rules.left_without(db.duties, season_id, found, user.id, date) > 0)
  }

  season = access.own_season(db, user, season_id)
  proof rules.left_is_as_shown(db, user, season_id, season, date)
  check_claim(db, season_id, season, date, user.id, tx.now)
  history.check_changes_left(db, season_id, date, user.id)
  if db.duties.get((season_id, date)) is some(offered) {
    reason = "{account.name_of(db, user.id)} has taken it over."
    season_mail.night_is_gone(edit tx, offered.dealer_id, season_id, date, reason)
  }

  db.duties.put((season_id, date), Duty { dealer_id: user.id })
}

fn check_claim(db: State, season_id: Str, season: Season, date: Date, dealer_id: Str, now: Moment) {
  check_night(season, date)
  check_has_not_begun(season, date, now)
  match (db.deal_status(season_id, now), db.duties.get((season_id, date))) {
    // Even taking a night over would change what two dealers have left for the deal.
    (:due(_), _) => fail calls.invalid("The nights are being dealt. Try again in a moment.")
    (_, some(held)) => check_offered(db, held, dealer_id)
    (:ahead(deal), none) => {
      due = words.time_of(deal, season)
      fail calls.invalid("Open nights can't be claimed until they've been dealt, at {due}.")
    }
    (:no_deal | :done, none) => check_share(db, season_id, season, date, dealer_id, now)
  }
}

// A night that's held can only be taken over, from another dealer who wants cover.
fn check_offered(db: State, held: Duty, dealer_id: Str) {
  if held.dealer_id == dealer_id { fail calls.invalid("That night is already yours.") }
  if not held.wants_cover {
    fail calls.invalid("{account.name_of(db, held.dealer_id)} claimed that night first.")
  }
}

// An open night that's far off is kept for the dealers who still owe.
fn check_share(db: State, season_id: Str, season: Season, date: Date, dealer_id: Str, now: Moment) {
  position = season.position_of(dealer_id) else panic("only a season's dealers get to claim")
  is_far_off = has_notice(date, season.tonight(now))
  if is_far_off and standings.left_of(db, season_id, season, position) <= 0 {
    day = words.day(first_day_without_notice(date))
    fail calls.invalid("Your share is covered, so you can't claim that night until 6 am on {day}.")
  }
}

export mutation give_back(user: User, edit db: State, edit tx: Tx, season_id: Text, date: Date) {
  claim succeeds
    == (old db.seasons.row(season_id) is some(found)
      and found.has_dealer(user.id)
      and access.is_shown_to(user, found)
      and old db.duties.row((season_id, date))?.dealer_id == user.id
      and history.has_changes_left(old db, season_id, date, user.id)
      and time.days_between(found.tonight(tx.now), date) >= 7)

  claim if succeeds {
    db.duties.row((season_id, date)) is none
      and db.duties.differs_only_at(old db.duties, (season_id, date))
  }

  season = access.own_season(db, user, season_id)
  check_held(db, season_id, date, user.id)
  check_has_not_begun(season, date, tx.now)
  if not has_notice(date, season.tonight(tx.now)) {
    fail calls.invalid("That night is less than {days_of_notice} days away. Ask for cover instead.")
  }

  history.check_changes_left(db, season_id, date, user.id)
  db.duties.remove((season_id, date))
}

export mutation set_wants_cover(
  user: User,
  edit db: State,
  edit tx: Tx,
  season_id: Text,
  date: Date,
  wants_cover: Bool,
) {
  claim succeeds
    == (old db.seasons.row(season_id) is some(found)
      and found.has_dealer(user.id)
      and found.stage is :closed(_)
      and found.terms.first_night <= date <= found.terms.last_night
      and date >= found.next_to_begin(tx.now)
      and history.has_changes_left(old db, season_id, date, user.id)
      and old db.duties.row((season_id, date))?.dealer_id == user.id)

  claim if succeeds {
    db.duties.row((season_id, date)) == Duty { dealer_id: user.id, wants_cover }
      and db.duties.differs_only_at(old db.duties, (season_id, date))
  }

  season = access.own_season(db, user, season_id)
  check_night(season, date)
  check_held(db, season_id, date, user.id)
  check_has_not_begun(season, date, tx.now)
  history.check_changes_left(db, season_id, date, user.id)
  is_new_request = wants_cover and db.duties.get((season_id, date))?.wants_cover == false
  db.duties.put((season_id, date), Duty { dealer_id: user.id, wants_cover })
  if not is_new_request or was_just_mailed(db, season_id, date, user.id, tx.now) { return }

  db.cover_mails.put((season_id, date, user.id), tx.now)
  asker = Holder { id: user.id, name: account.name_of(db, user.id), wants_cover }
  for entry in season.roster {
    if entry.dealer_id != user.id {
      season_mail.cover_is_wanted(edit tx, entry.dealer_id, season_id, date, asker)
    }
  }
}

// So that a dealer who wavers doesn't flood the others.
const time_between_mails = 1h

fn was_just_mailed(db: State, season_id: Str, date: Date, dealer_id: Str, now: Moment) -> Bool {
  // Earlier releases mailed only a first request, and didn't note that in `cover_mails`.
  last = db.cover_mails.get((season_id, date, dealer_id))
    else history.first_asked_for_cover(db, season_id, date, dealer_id)
    else return false

  now - last < time_between_mails
}

fn check_held(db: State, season_id: Str, date: Date, dealer_id: Str) {
  held = db.duties.get((season_id, date)) else fail calls.invalid("That night isn't yours.")
  if held.dealer_id != dealer_id {
    fail calls.invalid("That night belongs to {account.name_of(db, held.dealer_id)}.")
  }
}

fn check_has_not_begun(season: Season, date: Date, now: Moment) {
  if date >= season.next_to_begin(now) { return }
  if date < season.tonight(now) { fail calls.invalid("That night is over.") }
  fail calls.invalid("That night has begun. Ask the coordinator.")
}
