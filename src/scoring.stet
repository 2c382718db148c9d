// A dealer's own scores.
import calls { Edit }
import time
import server/backend { User }
import server/private_rows { Private }
import ./access
import ../share/terms { Terms }
import ./season { Ballot, Score }
import ./state { State }

// A score for each night, as the form has them. A night with no points is left blank.
pub type Sheet = List<Score?>

export query mine(user: User, db: State, season_id: Text) -> Sheet {
  // These are the caller's own scores, or a blank for each night if they haven't handed any in.
  claim if succeeds {
    match access.saved_ballot(db.ballots, season_id, user.id) {
      some(ballot) => result.map(score => score else 0) == ballot.scores
      none => every score in result { score is none }
    }
  }

  saved_sheet(db, user, season_id, access.season(db, user, season_id).terms)
}

fn saved_sheet(db: State, user: User, season_id: Str, terms: Terms) -> Sheet {
  ballot = access.ballot(db, user, season_id, user.id) else return terms.nights().map(_ => none)
  sheet_of(ballot)
}

fn sheet_of(ballot: Ballot) -> Sheet {
  ballot.scores.map(score => if score > 0 { some(score) } else { none })
}

// This replaces any scores that the dealer handed in before.
export mutation hand_in(user: User, edit db: State, season_id: Text, change: Edit<Sheet>) -> Sheet {
  // `over` gives what was typed, unless the dealer has saved other scores since their form began.
  claim succeeds
    == (old db.seasons.row(season_id) is some(found)
      and found.has_dealer(user.id)
      and found.stage is :scoring
      and change.over(mine(user, old db, season_id)) returns sheet
      and sheet.size == time.days_between(found.terms.first_night, found.terms.last_night) + 1
      and sheet.sum(score => score else 0) == found.terms.points)

  // Those very scores are saved in the dealer's name, and no other ballot changes.
  claim if succeeds {
    change.over(mine(user, old db, season_id)) returns sheet
      and access.saved_ballot(db.ballots, season_id, user.id)?.scores
        == sheet.map(score => score else 0)
      and db.ballots.differs_only_at(old db.ballots, (season_id, user.id))
  }

  // They're saved nowhere else, where they wouldn't be private.
  claim identical(db, State { ..old db, ballots: db.ballots })

  season = access.own_season(db, user, season_id)
  if season.stage is :draft { fail calls.invalid("Scoring hasn't been opened yet.") }
  if season.stage is :closed(_) {
    fail calls.invalid("Scoring has closed, so these scores weren't saved.")
  }

  typed = change.over(saved_sheet(db, user, season_id, season.terms))
  ballot = Ballot { scores: typed.map(score => score else 0) }
  if not ballot.fits(season.terms) { fail calls.invalid(mistake_in(ballot, season.terms)) }
  db.ballots.put((season_id, user.id), Private(user.id, ballot))
  sheet_of(ballot)
}

fn mistake_in(ballot: Ballot, terms: Terms) -> Text {
  if ballot.scores.size != terms.night_count() { return "Give one score for each night." }
  "You've placed {ballot.scores.sum(score => score)} points. Place exactly {terms.points}."
}
