// Who may see and do what. Queries and mutations get their rows from these functions, and don't
// test the user themselves.
import calls
import server/backend { Staff, User }
import ./roles { Role }
import ./season { Season }
import ./state { State }

pub fn is_coordinator(user: User) -> Bool { user.role >= Role.coordinator.rank() }

fn may_see(user: User, season: Season) -> Bool {
  is_coordinator(user) or (season.stage is not :draft and season.has_dealer(user.id))
}

// Returns each season that the user may see, with its id.
pub fn seasons(db: State, user: User) -> List<(Text, Season)> {
  db.seasons.all().to_list().filter(((_, season)) => may_see(user, season))
}

// A season that the user may not see is refused just as one that doesn't exist is.
pub fn season(db: State, user: User, id: Str) -> Season {
  if db.seasons.get(id) is some(season) and may_see(user, season) { return season }
  fail no_such_season()
}

pub fn season_to_manage(db: State, _: Staff, id: Str) -> Season {
  db.seasons.get(id) else fail no_such_season()
}

fn no_such_season() -> calls.CallError {
  calls.not_found("That season doesn't exist, or you aren't in it.")
}
