// Dealing a season's nights in turns, from the dealers' wish lists.
import calls
import time { Date }
import server/backend { Staff, Tx }
import server/jobs
import server/members { Members }
import server/private_rows
import ./access
import ./account
import ./history
import ./nights
import ./season { Deal, Duty, Season }
import ./season_mail
import ./standings
import ./state { database, Duties, State }
import ./turns { Hand, take_turns, Turn }
import ./words

// Refuses a day on which the season can't be dealt.
pub fn deal_on(season: Season, day: Date, now: Moment) -> Deal {
  claim succeeds == (day <= season.terms.first_night and now < season.noon_on(day))
  claim if succeeds {
    result == Deal { day, at: season.noon_on(day), is_done: false }
  }

  if day > season.terms.first_night {
    latest = words.day(season.terms.first_night)
    fail calls.invalid("The deal can't be later than {latest}, the first night.", field: "deal_day")
  }

  at = season.noon_on(day)
  if at <= now {
    fail calls.invalid("Noon on that day has already passed.", field: "deal_day")
  }

  Deal { day, at }
}

export mutation put_off(
  staff: Staff,
  edit db: State,
  edit tx: Tx,
  season_id: Text,
  deal_day: Date,
) {
  claim succeeds
    == (old db.seasons.row(season_id) is some(found)
      and found.stage is :closed(_)
      and old db.deals.row(season_id) is some(deal)
      and not deal.is_done
      and tx.now < deal.at
      and deal.day < deal_day <= found.terms.first_night
      and tx.now < found.noon_on(deal_day))

  claim if succeeds {
    db.deals.row(season_id)?.day == deal_day and db.deals.differs_only_at(old db.deals, season_id)
  }

  season = access.season_to_manage(db, staff, season_id)
  :closed(settled) = season.stage else fail calls.invalid("Scoring hasn't closed yet.")
  planned = coming_deal(db, season_id, tx.now).day
  if deal_day <= planned {
    fail calls.invalid("Choose a day after {words.day(planned)}.", field: "deal_day")
  }

  deal = deal_on(season, deal_day, tx.now)
  db.deals.put(season_id, deal)
  for i, entry in season.roster {
    owed = settled.obligations[i]
    season_mail.deal_is_ahead(edit tx, entry.dealer_id, season_id, season, deal, owed, :put_off)
  }
}

export mutation deal_now(staff: Staff, edit db: State, edit tx: Tx, season_id: Text) {
  // Nobody who could still hand a list in is cut off without one.
  claim succeeds
    == (old db.seasons.row(season_id) is some(found)
      and old db.deals.row(season_id) is some(deal)
      and not deal.is_done
      and tx.now < deal.at
      and every entry in found.roster {
        old db.wish_lists.row((season_id, entry.dealer_id)) is not none
          or (old tx).members.get(entry.dealer_id)?.disabled == true
      })

  season = access.season_to_manage(db, staff, season_id)
  deal = coming_deal(db, season_id, tx.now)
  late = season.roster.first_where(entry => {
    not db.wish_lists.has((season_id, entry.dealer_id))
      and not account.is_disabled(tx.members, entry.dealer_id)
  })

  if late is some(entry) {
    fail calls.invalid("{account.name_of(db, entry.dealer_id)} hasn't handed in a list yet.")
  }

  hold_deal(edit db, edit tx, season_id, deal)
}

// Refuses a deal that isn't still ahead.
pub fn coming_deal(db: State, season_id: Str, now: Moment) -> Deal {
  match db.deal_status(season_id, now) {
    :ahead(deal) => deal
    :no_deal => fail calls.invalid("This season has no deal.")
    :due(_) => fail calls.invalid("The nights are being dealt.")
    :done => fail calls.invalid("The nights have already been dealt.")
  }
}

// Holds each deal at its time, or as soon afterward as the server is up.
pub fn deal_when_due() {
  jobs.when_due(database, db => db.deals.times(it => it.due), deal_at_noon)
}

pub fn deal_at_noon(edit db: State, edit tx: Tx, season_id: Str) {
  match db.deal_status(season_id, tx.now) {
    :due(deal) => hold_deal(edit db, edit tx, season_id, deal)
    :ahead(_) | :done => {}
    :no_deal => panic("a deal that's due is saved")
  }
}

// All of this is one change, so it's saved whole or not at all, along with its mail.
fn hold_deal(edit db: State, edit tx: Tx, season_id: Str, deal: Deal) {
  // In any season, a night only changes if it was open in this one, hasn't begun, and is on the
  // list of the dealer who gets it.
  claim every key: (Text, Date) {
    db.duties.row(key) == old db.duties.row(key)
      or (key.0 == season_id
        and old db.duties.row(key) is none
        and old db.seasons.row(season_id) is some(found)
        and found.stage is :closed(_)
        and found.terms.has_night(key.1)
        and key.1 >= found.next_to_begin(tx.now)
        and db.duties.row(key) is some(duty)
        and found.has_dealer(duty.dealer_id)
        and access.saved_wish_list(db.wish_lists, season_id, duty.dealer_id) is some(list)
        and list.nights.has(key.1))
  }

  claim db.deals.row(season_id) == Deal { ..deal, is_done: true }
    and db.deals.differs_only_at(old db.deals, season_id)

  // What's saved is just the turns, each in the name of its dealer.
  claim old db.seasons.row(season_id) is some(found)
    and are_given(
      turns_of(old db, (old tx).members, season_id, found, tx.now),
      old db.duties,
      db.duties,
      season_id,
      found,
    )

  season = db.seasons.get(season_id) else panic("a season with a deal can't be deleted")
  turns = turns_of(db, tx.members, season_id, season, tx.now)
  for done, turn in turns {
    invariant are_given(turns[..done], old db.duties, db.duties, season_id, season)

    history.deal_night(edit db, edit tx, season_id, turn.night, season.roster[turn.hand].dealer_id)
  }

  db.deals.put(season_id, Deal { ..deal, is_done: true })
  for i, entry in season.roster {
    dealt = turns.filter(turn => turn.hand == i)
    left = standings.left_of(db, season_id, season, i)
    season_mail.deal_is_done(edit tx, entry.dealer_id, season_id, season, dealt, left)
  }
}

spec fn are_given(
  turns: [Turn],
  before: Duties,
  after: Duties,
  season_id: Str,
  season: Season,
) -> Bool {
  (every turn in turns {
    after.row((season_id, turn.night))
      == Duty { dealer_id: season.roster[turn.hand].dealer_id, wants_cover: false }
  })
    and every key: (Text, Date) {
      after.row(key) == before.row(key)
        or (key.0 == season_id and any turn in turns { turn.night == key.1 })
    }
}

fn turns_of(
  db: State,
  accounts: Members,
  season_id: Str,
  season: Season,
  now: Moment,
) -> List<Turn> {
  // Each turn is for a night's saved credit, and leaves its dealer nearer to zero than the
  // standings and their earlier turns had.
  claim every t, turn in result {
    earlier = result[..t].sum(it => if it.hand == turn.hand { it.credit } else { 0 })
    had_left = standings.left_of(db, season_id, season, turn.hand) - earlier
    -had_left < had_left - turn.credit < had_left
      and season.stage is :closed(settled)
      and turn.credit == settled.credits[time.days_between(season.terms.first_night, turn.night)]
  }

  take_turns(hands_of(db, accounts, season_id, season), credits_to_deal(db, season_id, season, now))
}

// These are in the roster's order. A dealer who is disabled or has no list wishes for nothing.
fn hands_of(db: State, accounts: Members, season_id: Str, season: Season) -> List<Hand> {
  claim result.size == season.roster.size
  claim season.stage is :closed(settled) and every i, hand in result {
    dealer_id = season.roster[i].dealer_id
    hand.obligation == settled.obligations[i]
      and hand.left == standings.left_of(db, season_id, season, i)
      and match access.saved_wish_list(db.wish_lists, season_id, dealer_id) {
        some(list) if accounts.get(dealer_id)?.disabled != true => hand.wishes == list.nights
        else => hand.wishes.is_empty()
      }
  }

  :closed(settled) = season.stage else panic("a deal is only set by a close")
  List.filled_by(season.roster.size, i => {
    dealer_id = season.roster[i].dealer_id
    is_disabled = account.is_disabled(accounts, dealer_id)
    Hand {
      obligation: settled.obligations[i],
      left: standings.left_of(db, season_id, season, i),
      wishes: if is_disabled { [] } else { wishes_of(db, season_id, dealer_id) },
    }
  })
}

// main.stet lists all that may call this.
pub fn wishes_of(db: State, season_id: Str, dealer_id: Str) -> List<Date> {
  sealed = db.wish_lists.get((season_id, dealer_id)) else return []
  sealed.read(private_rows.read_as(dealer_id))?.nights else []
}

// The credit of each night that's open and hasn't begun.
fn credits_to_deal(db: State, season_id: Str, season: Season, now: Moment) -> Map<Date, Int> {
  claim every date, credit in result {
    season.stage is :closed(settled)
      and season.terms.has_night(date)
      and credit == settled.credits[time.days_between(season.terms.first_night, date)]
      and db.duties.row((season_id, date)) is none
      and date >= season.next_to_begin(now)
  }

  claim every night in nights.nights_of(db, season_id, season) {
    if night.holder is none and night.date >= season.next_to_begin(now) {
      result.get(night.date) == night.credit
    }
  }

  earliest = season.next_to_begin(now)
  open = nights.nights_of(db, season_id, season)
    .filter(night => night.holder is none and night.date >= earliest)
  Map.of(open, night => (night.date, night.credit))
}
