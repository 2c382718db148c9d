// Where each of a season's dealers stands.
import fields
import server/backend { User }
import ./access
import ./account
import ./nights
import ./season { Machines, Season }
import ./state { State }

// The figures from `obligation` on are 0 until scoring has closed. `left` is negative for a dealer
// who has claimed more than they owe.
pub data Standing {
  key id: Text,
  name: Text,
  is_me: Bool,
  machines: Machines,
  has_scored: Bool,
  obligation: Int,
  night_count: Int,
  claimed: Int,
  left: Int,
}

pub Standing is fields.Fields

// These are in the roster's order.
export query list(user: User, db: State, season_id: Text) -> List<Standing> {
  standings_of(db, user, season_id, access.season(db, user, season_id))
}

pub fn standings_of(db: State, user: User, season_id: Str, season: Season) -> List<Standing> {
  all_nights = nights.nights_of(db, season_id, season)
  List.filled_by(season.roster.size, i => {
    entry = season.roster[i]
    held = all_nights.filter(night => night.holder?.id == entry.dealer_id)
    claimed = held.sum(night => night.credit)
    obligation = if season.stage is :closed(settled) { settled.obligations[i] } else { 0 }
    Standing {
      id: entry.dealer_id,
      name: account.name_of(db, entry.dealer_id),
      is_me: entry.dealer_id == user.id,
      machines: entry.machines,
      has_scored: db.ballots.has((season_id, entry.dealer_id)),
      obligation,
      night_count: held.size,
      claimed,
      left: obligation - claimed,
    }
  })
}
