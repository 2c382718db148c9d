// Closing a season's scoring, which fixes its credits and obligations for good.
import calls { Seen }
import server/backend { Staff, Tx }
import server/private_rows
import ./access
import ./notices
import ./season { Ballot, Entry, Roster, Season }
import ./settlement { settle }
import ./state { State }

// `sales` is the roster that the coordinator was shown, since it can't be corrected afterward.
export mutation close(
  staff: Staff,
  edit db: State,
  edit tx: Tx,
  season_id: Text,
  sales: Seen<List<Entry>>,
) {
  // Nothing else holds a close up, such as a dealer who hasn't scored.
  claim succeeds
    == (old db.seasons.row(season_id) is some(found)
      and found.stage is :scoring
      and sales.check_unchanged(found.roster) succeeds)

  // The rules say what the credits and obligations then are.
  claim if succeeds {
    old db.seasons.row(season_id) is some(found)
      and db.seasons.row(season_id) is some(closed)
      and closed.stage is :closed(_)
      and closed == Season { ..found, stage: closed.stage }
      and db.seasons.differs_only_at(old db.seasons, season_id)
  }

  season = access.season_to_manage(db, staff, season_id)
  if season.stage is :draft { fail calls.invalid("Scoring hasn't been opened yet.") }
  if season.stage is :closed(_) { fail calls.invalid("Scoring has already been closed.") }
  sales.check_unchanged(season.roster)

  settled = settle(season.terms, season.roster, ballots_of(db, season_id, season.roster))
  db.seasons.put(season_id, Season { ..season, stage: :closed(settled) })
  for i, entry in season.roster {
    notices.claiming_is_open(edit tx, entry.dealer_id, season_id, season, settled.obligations[i])
  }
}

// Going by the roster leaves out the ballot of anyone who has been taken off the season.
fn ballots_of(db: State, season_id: Str, roster: Roster) -> List<Ballot> {
  claim every night: Int {
    result.sum(ballot => ballot.points_on(night))
      == roster.sum(entry => access.saved_points(db.ballots, season_id, entry.dealer_id, night))
  }

  var ballots = List<Ballot>()
  for entry in roster {
    sealed = db.ballots.get((season_id, entry.dealer_id)) else continue
    ballots.push(sealed.read(private_rows.read_as(entry.dealer_id)) else continue)
  }

  ballots
}
