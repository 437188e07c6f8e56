// Each account has one role, which is saved as its rank (`user.role`). Whoever joins is waiting,
// and so an outsider, until an editor lets them in.

pub type Role = waiting | checker | editor

// The gap is for roles that are added later, since a saved rank can't change its meaning.
pub table Role.rank(self) -> Int {
  :waiting => 0
  :checker => 1
  :editor  => 5
}

pub fn with_rank(rank: Int) -> Role {
  Role.all.filter(role => role.rank() <= rank).max_by(role => role.rank()) else :waiting
}
