// The first screen's summary of each season.
import time { Date }
import server/backend { Now, User }
import ./access
import ./nights { nights_of }
import ./season { Season }
import ./seasons { overview_of, Overview }
import ./standings { Standing, standings_of }
import ./state { State }

// `me` is none for a coordinator who isn't one of the dealers.
pub data Card {
  overview: Overview,
  scored_count: Int,
  wish_list_count: Int,
  covered_count: Int,
  me: Standing?,
  my_next_night: Date?,
}

// The latest season comes first.
export query cards(user: User, now: Now, db: State) -> List<Card> {
  seasons = access.seasons(db, user).sorted_by(((_, season)) => season.terms.first_night)
  seasons.reversed().map(((id, season)) => card_of(db, user, id, season, now))
}

pub fn card_of(db: State, user: User, id: Str, season: Season, now: Moment) -> Card {
  // The first screen has the same figures for a dealer as their season's own screens do.
  claim result.overview.season.id == id
  claim match result.me {
    some(me) => me.id == user.id and standings_of(db, user, id, season).has(me)
    none => not season.has_dealer(user.id)
  }

  (overview, dealers) = (overview_of(db, user, id, season, now), standings_of(db, user, id, season))
  next = nights_of(db, id, season).first_where(night => {
    night.date >= overview.tonight and night.holder?.id == user.id
  })

  Card {
    overview,
    scored_count: dealers.count(dealer => dealer.has_scored),
    wish_list_count: dealers.count(dealer => dealer.has_wish_list),
    covered_count: dealers.sum(dealer => dealer.night_count),
    me: dealers.first_where(dealer => dealer.is_me),
    my_next_night: next?.date,
  }
}
