// What a dealer can do with a night.
import calls
import time { Date }
import server/backend { Tx, User }
import ./access
import ./account
import ./nights { check_night }
import ./season { Duty, Season }
import ./state { State }

// Changes take effect one at a time, so the second of two claims finds the first one saved.
export mutation claim_night(user: User, edit db: State, edit tx: Tx, season_id: Text, date: Date) {
  season = access.own_season(db, user, season_id)
  check_claim(db, season_id, season, date, tx.user_id, tonight: season.terms.tonight(tx.now))
  db.duties.put((season_id, date), Duty { dealer_id: tx.user_id })
}

fn check_claim(
  db: State,
  season_id: Str,
  season: Season,
  date: Date,
  dealer_id: Str,
  tonight: Date,
) {
  // The rules would all hold if every claim were refused, so this says exactly when one is
  // accepted.
  claim succeeds
    == (season.stage is :closed(_)
      and season.terms.first_night <= date <= season.terms.last_night
      and date >= tonight
      and db.duties.row((season_id, date)) is none)

  check_night(season, date)
  if date < tonight { fail calls.invalid("That night is over.") }
  held = db.duties.get((season_id, date)) else return
  if held.dealer_id == dealer_id { fail calls.invalid("That night is already yours.") }
  fail calls.invalid("{account.name_of(db, held.dealer_id)} claimed that night first.")
}
