// Who may see and do what. Queries and mutations get their rows from these functions, and don't
// test the user themselves.
import server/backend { User }
import ./roles { Role }
import ./season { Season }
import ./state { State }

pub fn is_coordinator(user: User) -> Bool { user.role >= Role.coordinator.rank() }

// Returns each season that the user may see, with its id.
pub fn seasons(db: State, user: User) -> List<(Text, Season)> {
  if is_coordinator(user) { db.seasons.all().to_list() } else { [] }
}
