// Who may see and do what. Queries and mutations get their rows from these functions, and don't
// test the user themselves.
import calls
import server/backend { Staff, User }
import server/private_rows
import ./roles { Role }
import ./season { Ballot, Season, WishList }
import ./state { Ballots, State, WishLists }

pub fn is_coordinator(user: User) -> Bool { user.role >= Role.coordinator.rank() }

fn may_see(user: User, season: Season) -> Bool {
  is_coordinator(user) or (season.stage is not :draft and season.has_dealer(user.id))
}

// The claims use this in place of `may_see`, so that a slip there doesn't change them too.
pub spec fn is_shown_to(user: User, season: Season) -> Bool {
  user.role >= Role.coordinator.rank()
    or (season.stage is not :draft and season.has_dealer(user.id))
}

// Whether there's such a season, and the user may see it.
pub spec fn opens_to(db: State, user: User, season_id: Str) -> Bool {
  db.seasons.row(season_id) is some(found) and is_shown_to(user, found)
}

// Returns each season that the user may see, with its id.
pub fn seasons(db: State, user: User) -> List<(Text, Season)> {
  claim result == db.seasons.entries().filter(((_, season)) => is_shown_to(user, season))

  db.seasons.all().to_list().filter(((_, season)) => may_see(user, season))
}

// A season that the user may not see is refused just as one that doesn't exist is.
pub fn season(db: State, user: User, id: Str) -> Season {
  claim succeeds == opens_to(db, user, id)
  claim if succeeds { db.seasons.row(id) == result }

  if db.seasons.get(id) is some(season) and may_see(user, season) { return season }
  fail no_such_season()
}

pub fn season_to_manage(db: State, _: Staff, id: Str) -> Season {
  db.seasons.get(id) else fail no_such_season()
}

// Returns the season if the user is one of its dealers.
pub fn own_season(db: State, user: User, id: Str) -> Season {
  found = season(db, user, id)
  if not found.has_dealer(user.id) {
    fail calls.forbidden("Only this season's dealers can do that.")
  }

  found
}

// The ballot that's saved in this dealer's name, for this season.
pub spec fn saved_ballot(ballots: Ballots, season_id: Str, dealer_id: Str) -> Ballot? {
  sealed = try ballots.row((season_id, dealer_id))
  copy (try sealed.read(private_rows.read_as(dealer_id)))
}

// The points that this dealer put on the night at this position, or 0 if they haven't scored.
pub spec fn saved_points(ballots: Ballots, season_id: Str, dealer_id: Str, night: Int) -> Int {
  ballot = saved_ballot(ballots, season_id, dealer_id) else return 0
  ballot.points_on(night)
}

// Returns a dealer's ballot, if they've handed one in and the user may see it.
pub fn ballot(db: State, user: User, season_id: Str, dealer_id: Str) -> Ballot? {
  // Another dealer's scores are only shown once scoring has closed, and only within their season.
  claim if result is not none and dealer_id != user.id {
    db.seasons.row(season_id) is some(found)
      and found.stage is :closed(_)
      and found.has_dealer(dealer_id)
      and (user.role >= Role.coordinator.rank() or found.has_dealer(user.id))
  }

  // What comes back is the ballot that was asked for, and never someone else's.
  claim if result is not none { result == saved_ballot(db.ballots, season_id, dealer_id) }

  // It isn't withheld from its own dealer, or after the close from those who may see the season.
  claim if db.seasons.row(season_id) is some(found)
      and (dealer_id == user.id
        or (found.stage is :closed(_)
          and found.has_dealer(dealer_id)
          and is_shown_to(user, found))) {
    result == saved_ballot(db.ballots, season_id, dealer_id)
  }

  found = try db.seasons.get(season_id)
  is_revealed = found.stage is :closed(_) and found.has_dealer(dealer_id) and may_see(user, found)
  if dealer_id != user.id and not is_revealed { return none }
  sealed = try db.ballots.get((season_id, dealer_id))
  copy (try sealed.read(private_rows.read_as(dealer_id)))
}

// The wish list that's saved in this dealer's name, for this season.
pub spec fn saved_wish_list(lists: WishLists, season_id: Str, dealer_id: Str) -> WishList? {
  sealed = try lists.row((season_id, dealer_id))
  copy (try sealed.read(private_rows.read_as(dealer_id)))
}

// Returns the user's own wish list, if they've handed one in. Nobody is ever shown another's.
pub fn own_wish_list(db: State, user: User, season_id: Str) -> WishList? {
  claim result == saved_wish_list(db.wish_lists, season_id, user.id)

  sealed = try db.wish_lists.get((season_id, user.id))
  copy (try sealed.read(private_rows.read_as(user.id)))
}

fn no_such_season() -> calls.CallError {
  calls.not_found("That season doesn't exist, or you aren't in it.")
}
