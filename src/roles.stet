// Each account has one role, which is saved as its rank (`user.role`). An export that takes `Staff`
// in place of `User` refuses anyone whose rank is below a ranger's.
import calls

pub type Role = family | ranger | head_ranger

// The gap is for roles that are added later, since a saved rank can't change its meaning.
pub table Role.rank(self) -> Int {
  :family      => 0
  :ranger      => 1
  :head_ranger => 5
}

pub fn with_rank(rank: Int) -> Role {
  Role.all.filter(role => role.rank() <= rank).max_by(role => role.rank()) else :family
}

pub fn is_ranger(rank: Int) -> Bool { rank >= Role.ranger.rank() }
pub fn is_head_ranger(rank: Int) -> Bool { rank >= Role.head_ranger.rank() }

pub fn check_head_ranger(rank: Int) {
  if not is_head_ranger(rank) { fail calls.forbidden("Only a head ranger can do that.") }
}
