// Each account has one role, which is saved as its rank (`user.role`). An export that takes `Staff`
// in place of `User` refuses anyone who isn't a manager.

pub type Role = customer | host | manager

// The gap is for roles that are added later, since a saved rank can't change its meaning.
pub table Role.rank(self) -> Int {
  :customer => 0
  :host     => 1
  :manager  => 5
}

pub fn with_rank(rank: Int) -> Role {
  Role.all.filter(role => role.rank() <= rank).max_by(role => role.rank()) else :customer
}

// A manager may take calls too.
pub fn is_on_team(rank: Int) -> Bool { rank >= Role.host.rank() }

pub fn is_manager(rank: Int) -> Bool { rank >= Role.manager.rank() }
