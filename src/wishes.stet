// A dealer's own wish list.
import calls { Edit }
import time { Date }
import server/backend { Tx, User }
import server/private_rows { Private }
import ./access
import ./season { WishList }
import ./state { State }

// This is empty if the caller hasn't handed a list in. The standings say whether they have.
export query mine(user: User, db: State, season_id: Text) -> List<Date> {
  claim succeeds == access.opens_to(db, user, season_id)
  claim if succeeds {
    match access.saved_wish_list(db.wish_lists, season_id, user.id) {
      some(list) => result == list.nights
      none => result.is_empty()
    }
  }

  _ = access.season(db, user, season_id)
  access.own_wish_list(db, user, season_id)?.nights else []
}

// This replaces any list that the dealer handed in before.
export mutation hand_in(
  user: User,
  edit db: State,
  edit tx: Tx,
  season_id: Text,
  change: Edit<List<Date>>,
) -> List<Date> {
  // `over` gives what was chosen, unless the dealer has saved another list since their form began.
  claim succeeds
    == (old db.seasons.row(season_id) is some(found)
      and found.has_dealer(user.id)
      and access.is_shown_to(user, found)
      and old db.deals.row(season_id) is some(deal)
      and not deal.is_done
      and tx.now < deal.at
      and change.over(mine(user, old db, season_id)) returns nights
      and nights.all_distinct(night => night)
      and every night in nights { found.terms.first_night <= night <= found.terms.last_night })

  // That very list is saved in the dealer's name, and no other changes.
  claim if succeeds {
    change.over(mine(user, old db, season_id)) returns nights
      and access.saved_wish_list(db.wish_lists, season_id, user.id)?.nights == nights
      and db.wish_lists.differs_only_at(old db.wish_lists, (season_id, user.id))
  }

  // It's saved nowhere else, where it wouldn't be private.
  claim identical(db, State { ..old db, wish_lists: db.wish_lists })

  season = access.own_season(db, user, season_id)
  match db.deal_status(season_id, tx.now) {
    :ahead(_) => {}
    :no_deal => fail calls.invalid("This season has no deal.")
    :due(_) | :done => fail calls.invalid("It's too late for the deal, so this list wasn't saved.")
  }

  list = WishList { nights: change.over(mine(user, db, season_id)) }
  if not list.fits(season.terms) {
    fail calls.invalid("List only this season's nights, and each of them just once.")
  }

  db.wish_lists.put((season_id, user.id), Private(user.id, list))
  list.nights
}
