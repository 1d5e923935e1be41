// Who may see and do what. Queries and mutations get their rows from these functions, and don't
// test the user themselves. Those that are only for managers take `Staff` instead.
import calls
import server/backend { User }
import ./roles
import ./state { Host, State }

pub fn check_on_team(user: User) {
  if not roles.is_on_team(user.role) { fail calls.forbidden("Only the team's hosts can do that.") }
}

pub fn own_host(db: State, user: User) -> Host {
  check_on_team(user)
  db.host(user.id)
}

// Someone on the team could otherwise be chosen to host their own call.
pub fn check_customer(user: User) {
  if roles.is_on_team(user.role) {
    fail calls.forbidden("You're on the team. Only customers book calls.")
  }
}
