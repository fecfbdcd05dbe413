// Each account has one role, which is saved as its rank (`user.role`). A role can do all that a
// lower one can. An export that takes `Staff` in place of `User` is for clerks and managers.
import calls

pub type Role = attendant | clerk | manager

// The gap is for roles that are added later, since a saved rank can't change its meaning.
pub table Role.rank(self) -> Int {
  :attendant => 0
  :clerk     => 1
  :manager   => 5
}

pub fn with_rank(rank: Int) -> Role {
  Role.all.filter(role => role.rank() <= rank).max_by(role => role.rank()) else :attendant
}

pub fn check_at_least(rank: Int, least: Role) {
  if rank < least.rank() { fail calls.forbidden("Only a {least.name} can do that.") }
}
