// Each account has one role, which is saved as its rank (`user.role`), and includes the roles below
// it. Only admins count as the library's `Staff`, since staff see everyone's email address.
pub type Role = resident | facilitator | admin

// The gap is for roles that are added later, since a saved rank can't change its meaning.
pub table Role.rank(self) -> Int {
  :resident    => 0
  :facilitator => 1
  :admin       => 5
}

pub fn with_rank(rank: Int) -> Role {
  Role.all.filter(role => role.rank() <= rank).max_by(role => role.rank()) else :resident
}
