// A closed season's nights: what each is worth, why, and who has it.
import calls
import time { Date }
import server/backend { User }
import ./access
import ./account
import ./season { Season }
import ./state { State }

pub data Holder { id: Text, name: Text, wants_cover: Bool }
pub data Night { key date: Date, credit: Int, holder: Holder? }

// One dealer's part in a night's credit.
pub data Contribution { key dealer_id: Text, name: Text, points: Int }

// There are none until scoring has closed.
pub fn nights_of(db: State, season_id: Str, season: Season) -> List<Night> {
  // Each of the season's nights is listed once and in order, with its saved credit.
  claim match season.stage {
    :closed(settled) => result.map(night => night.credit) == settled.credits
    else => result.is_empty()
  }

  claim every i, night in result { time.days_between(season.terms.first_night, night.date) == i }

  // A night is shown as open unless it's held, and then with its holder.
  claim every night in result {
    night.holder?.id == db.duties.row((season_id, night.date))?.dealer_id
      and night.holder?.wants_cover == db.duties.row((season_id, night.date))?.wants_cover
      and if night.holder is some(holder) { holder.name == account.name_of(db, holder.id) }
  }

  :closed(settled) = season.stage else return []
  dates = season.terms.nights()
  List.filled_by(dates.size, i => Night {
    date: dates[i],
    credit: settled.credits[i],
    holder: holder_of(db, season_id, dates[i]),
  })
}

pub fn holder_of(db: State, season_id: Str, date: Date) -> Holder? {
  duty = try db.duties.get((season_id, date))
  Holder {
    id: duty.dealer_id,
    name: account.name_of(db, duty.dealer_id),
    wants_cover: duty.wants_cover,
  }
}

// Refuses a date that isn't a night which someone could hold.
pub fn check_night(season: Season, date: Date) {
  if season.stage is not :closed(_) { fail calls.invalid("Scoring hasn't closed yet.") }
  if not season.terms.has_night(date) { fail calls.not_found("That night isn't in this season.") }
}

export query list(user: User, db: State, season_id: Text) -> List<Night> {
  claim succeeds == access.opens_to(db, user, season_id)
  claim if succeeds {
    db.seasons.row(season_id) is some(season) and result == nights_of(db, season_id, season)
  }

  nights_of(db, season_id, access.season(db, user, season_id))
}

// Lists the dealers who put points on a night, with the most points first.
export query contributions(
  user: User,
  db: State,
  season_id: Text,
  date: Date,
) -> List<Contribution> {
  claim if succeeds { access.opens_to(db, user, season_id) }

  // Each name is shown beside the points that this dealer put on this night.
  claim if succeeds {
    db.seasons.row(season_id) is some(season) and every line in result {
      season.has_dealer(line.dealer_id)
        and line.name == account.name_of(db, line.dealer_id)
        and access.saved_ballot(db.ballots, season_id, line.dealer_id) is some(ballot)
        and ballot.scores.get(time.days_between(season.terms.first_night, date)) == line.points
    }
  }

  // Nobody who put points on it is left out.
  claim if succeeds {
    db.seasons.row(season_id) is some(season) and every entry in season.roster {
      if access.saved_ballot(db.ballots, season_id, entry.dealer_id) is some(ballot)
          and ballot.scores.get(time.days_between(season.terms.first_night, date)) is some(points)
          and points > 0 {
        any line in result { line.dealer_id == entry.dealer_id }
      }
    }
  }

  season = access.season(db, user, season_id)
  check_night(season, date)
  position = time.days_between(season.terms.first_night, date)
  everyone = season.roster.map(entry => Contribution {
    dealer_id: entry.dealer_id,
    name: account.name_of(db, entry.dealer_id),
    points: access.ballot(db, user, season_id, entry.dealer_id)?.scores[position] else 0,
  })

  everyone.filter(it => it.points > 0).sorted_by(it => -it.points)
}
