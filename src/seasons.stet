// Listing seasons, and setting one up.
import calls
import tzdata
import server/backend { Now, Staff, Tx, User }
import ./access
import ./season { Note, Season, SeasonName, Terms }
import ./state { State }

// What a coordinator fills in.
pub data Details { name: SeasonName, note: Note, terms: Terms }

pub data Summary { key id: Text, details: Details }

fn details_of(season: Season) -> Details {
  Details { name: season.name, note: season.note, terms: season.terms }
}

// The latest season comes first.
export query list(user: User, db: State) -> List<Summary> {
  summaries =
    access.seasons(db, user).map(((id, season)) => Summary { id, details: details_of(season) })

  summaries.sorted_by(summary => summary.details.terms.first_night).reversed()
}

export query one(user: User, db: State, id: Text) -> Summary {
  Summary { id, details: details_of(access.season(db, user, id)) }
}

export query time_zones(_: Staff) -> List<Text> { tzdata.names() }

export mutation create(_: Staff, now: Now, edit db: State, edit tx: Tx, details: Details) -> Text {
  check_terms(details.terms, now)
  id = tx.new_id()
  db.seasons.insert(id, Season { name: details.name, note: details.note, terms: details.terms })
  id
}

fn check_terms(terms: Terms, now: Moment) {
  if tzdata.load(terms.zone) is none {
    fail calls.invalid("Choose a time zone from the list.", field: "terms.zone")
  }

  if terms.first_night < terms.tonight(now) {
    fail calls.invalid("The first night has already passed.", field: "terms.first_night")
  }
}
