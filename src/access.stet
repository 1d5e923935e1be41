// Who may see and do what. Queries and mutations get their rows from these functions, and don't
// test the user themselves. Those that are only for managers take `Staff` instead.
import calls
import server/backend { User }
import ./roles
import ./state { Host, State }

// Refuses anyone who isn't on the team.
pub fn own_host(db: State, user: User) -> Host {
  if not roles.is_on_team(user.role) { fail calls.forbidden("Only the team's hosts can do that.") }
  db.host(user.id)
}
