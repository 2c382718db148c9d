// Where each of a season's dealers stands.
import fields
import server/backend { User }
import ./access
import ./account
import ./season { Machines }
import ./state { State }

// `obligation` is 0 until scoring has closed.
pub data Standing {
  key id: Text,
  name: Text,
  is_me: Bool,
  machines: Machines,
  has_scored: Bool,
  obligation: Int,
}

pub Standing is fields.Fields

// These are in the roster's order.
export query list(user: User, db: State, season_id: Text) -> List<Standing> {
  season = access.season(db, user, season_id)
  List.filled_by(season.roster.size, i => {
    entry = season.roster[i]
    Standing {
      id: entry.dealer_id,
      name: account.name_of(db, entry.dealer_id),
      is_me: entry.dealer_id == user.id,
      machines: entry.machines,
      has_scored: db.ballots.has((season_id, entry.dealer_id)),
      obligation: if season.stage is :closed(settled) { settled.obligations[i] } else { 0 },
    }
  })
}
