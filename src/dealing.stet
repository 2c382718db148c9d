// Dealing a season's nights in turns, from the dealers' wish lists.
import calls
import time { Date }
import server/backend { Tx }
import server/jobs
import server/members { Members }
import server/private_rows
import ./history
import ./nights
import ./notices
import ./season { Deal, Season }
import ./standings
import ./state { database, State }
import ./turns { Hand, take_turns }

// Refuses a day on which the season can't be dealt.
pub fn deal_on(season: Season, day: Date, now: Moment) -> Deal {
  claim succeeds == (day <= season.terms.first_night and now < season.noon_on(day))
  claim if succeeds {
    result == Deal { day, at: season.noon_on(day), is_done: false }
  }

  if day > season.terms.first_night {
    latest = nights.day(season.terms.first_night)
    fail calls.invalid("The deal can't be later than {latest}, the first night.", field: "deal_day")
  }

  at = season.noon_on(day)
  if at <= now {
    fail calls.invalid("Noon on that day has already passed.", field: "deal_day")
  }

  Deal { day, at }
}

// Holds each deal at its time, or as soon afterward as the server is up.
pub fn deal_when_due() {
  jobs.when_due(database, db => db.deals.times(it => it.due), deal_at_noon)
}

pub fn deal_at_noon(edit db: State, edit tx: Tx, season_id: Str) {
  deal = db.deals.get(season_id) else panic("a deal that's due is saved")
  if deal.is_done or tx.now < deal.at { return }
  hold_deal(edit db, edit tx, season_id, deal)
}

// All of this is one change, so it's saved whole or not at all, along with its mail.
fn hold_deal(edit db: State, edit tx: Tx, season_id: Str, deal: Deal) {
  season = db.seasons.get(season_id) else panic("a season with a deal can't be deleted")
  hands = hands_of(db, tx.members, season_id, season)
  turns = take_turns(hands, credits_to_deal(db, season_id, season, tx.now))
  for turn in turns {
    history.deal_night(edit db, edit tx, season_id, turn.night, season.roster[turn.hand].dealer_id)
  }

  db.deals.put(season_id, Deal { ..deal, is_done: true })
  for i, entry in season.roster {
    dealt = turns.filter(turn => turn.hand == i)
    left = standings.left_of(db, season_id, season, i)
    notices.deal_is_done(edit tx, entry.dealer_id, season_id, season, dealt, left)
  }
}

// These are in the roster's order. A dealer who is disabled or has no list wishes for nothing.
fn hands_of(db: State, accounts: Members, season_id: Str, season: Season) -> List<Hand> {
  :closed(settled) = season.stage else panic("a deal is only set by a close")
  List.filled_by(season.roster.size, i => {
    dealer_id = season.roster[i].dealer_id
    is_disabled = accounts.get(dealer_id)?.disabled == true
    Hand {
      obligation: settled.obligations[i],
      left: standings.left_of(db, season_id, season, i),
      wishes: if is_disabled { [] } else { wishes_of(db, season_id, dealer_id) },
    }
  })
}

fn wishes_of(db: State, season_id: Str, dealer_id: Str) -> List<Date> {
  sealed = db.wish_lists.get((season_id, dealer_id)) else return []
  sealed.read(private_rows.read_as(dealer_id))?.nights else []
}

// The credit of each night that's open and hasn't begun.
fn credits_to_deal(db: State, season_id: Str, season: Season, now: Moment) -> Map<Date, Int> {
  earliest = season.next_to_begin(now)
  open = nights.nights_of(db, season_id, season)
    .filter(night => night.holder is none and night.date >= earliest)
  Map.of(open, night => (night.date, night.credit))
}
