// Closing a season's scoring, which fixes its credits and obligations for good.
import calls { Seen }
import time { Date }
import server/backend { Now, Staff, Tx }
import server/members { Members }
import server/private_rows
import ./access
import ./dealing
import ./disabled_dealers { DisabledDealer }
import ./season { Ballot, Entry, Roster, Season }
import ./season_mail
import ./settlement { settle }
import ./state { database, State }

// What a coordinator should know before closing, though none of it holds a close up.
pub data Cautions { disabled: List<DisabledDealer>, has_begun: Bool }

export query cautions(staff: Staff, now: Now, season_id: Text) -> Cautions {
  db = database.state()
  cautions_for(db, database.members(), access.season_to_manage(db, staff, season_id), now)
}

fn cautions_for(db: State, accounts: Members, season: Season, now: Moment) -> Cautions {
  claim result.disabled == disabled_dealers.in_season(db, accounts, season)

  Cautions {
    disabled: disabled_dealers.in_season(db, accounts, season),
    has_begun: season.terms.first_night < season.next_to_begin(now),
  }
}

// `sales` is the roster that the coordinator was shown, since it can't be corrected afterward. With
// no `deal_day`, dealers can start claiming at once.
export mutation close(
  staff: Staff,
  edit db: State,
  edit tx: Tx,
  season_id: Text,
  sales: Seen<List<Entry>>,
  deal_day: Date?,
) {
  // Nothing else holds a close up, such as a dealer who hasn't scored.
  claim succeeds
    == (old db.seasons.row(season_id) is some(found)
      and found.stage is :scoring
      and sales.check_unchanged(found.roster) succeeds
      and if deal_day is some(day) {
        day <= found.terms.first_night and tx.now < found.noon_on(day)
      })

  // The rules say what the credits and obligations then are.
  claim if succeeds {
    old db.seasons.row(season_id) is some(found)
      and db.seasons.row(season_id) is some(closed)
      and closed.stage is :closed(_)
      and closed == Season { ..found, stage: closed.stage }
      and db.seasons.differs_only_at(old db.seasons, season_id)
  }

  // The season has a deal on the day that was chosen, and otherwise gets none.
  claim if succeeds {
    db.deals.differs_only_at(old db.deals, season_id) and match deal_day {
      some(day) => db.deals.row(season_id) is some(deal) and deal.day == day and not deal.is_done
      none => db.deals.row(season_id) == old db.deals.row(season_id)
    }
  }

  season = access.season_to_manage(db, staff, season_id)
  if season.stage is :draft { fail calls.invalid("Scoring hasn't been opened yet.") }
  if season.stage is :closed(_) { fail calls.invalid("Scoring has already been closed.") }
  sales.check_unchanged(season.roster)
  chosen = deal_day.map(day => dealing.deal_on(season, day, tx.now))
  if chosen is some(deal) { db.deals.insert(season_id, deal) }

  settled = settle(season.terms, season.roster, ballots_of(db, season_id, season.roster))
  db.seasons.put(season_id, Season { ..season, stage: :closed(settled) })
  for i, entry in season.roster {
    owed = settled.obligations[i]
    match chosen {
      some(deal) =>
        season_mail.deal_is_ahead(edit tx, entry.dealer_id, season_id, season, deal, owed, :set)
      none => season_mail.claiming_is_open(edit tx, entry.dealer_id, season_id, season, owed)
    }
  }
}

// Going by the roster leaves out the ballot of anyone who has been taken off the season.
fn ballots_of(db: State, season_id: Str, roster: Roster) -> List<Ballot> {
  claim every night: Int {
    result.sum(ballot => ballot.points_on(night))
      == roster.sum(entry => access.saved_points(db.ballots, season_id, entry.dealer_id, night))
  }

  var ballots = List<Ballot>()
  for entry in roster {
    sealed = db.ballots.get((season_id, entry.dealer_id)) else continue
    ballots.push(sealed.read(private_rows.read_as(entry.dealer_id)) else continue)
  }

  ballots
}
