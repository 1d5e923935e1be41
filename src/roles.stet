// Each account has one role, which is saved as its rank (`user.role`). An export that takes `Staff`
// in place of `User` refuses anyone who isn't a manager.
import server/backend { Tx }
import server/members { Member }

pub type Role = customer | host | manager

// The gap is for roles that are added later, since a saved rank can't change its meaning.
pub table Role.rank(self) -> Int {
  :customer => 0
  :host     => 1
  :manager  => 5
}

pub fn with_rank(rank: Int) -> Role {
  Role.all.filter(role => role.rank() <= rank).max_by(role => role.rank()) else :customer
}

pub fn is_manager(rank: Int) -> Bool { rank >= Role.manager.rank() }

// ## Three ways to ask whether someone is on the team

// By a rank alone. A manager may take calls too. `user.role` is the rank from when their request
// began, and the store refuses a change if they've been demoted since then, but not if promoted.
pub fn is_team_rank(rank: Int) -> Bool { rank >= Role.host.rank() }

// By the role that's saved as this change runs. Someone who is disabled keeps their role.
pub fn has_saved_team_role(tx: Tx, id: Str) -> Bool {
  is_team_rank(tx.members.get(id)?.role else 0)
}

// By their saved role, and only if they aren't disabled.
pub fn is_enabled_team_member(member: Member) -> Bool {
  is_team_rank(member.role) and not member.disabled
}
