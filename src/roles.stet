// Each account has one role, which is saved as its rank (`user.role`). An export that takes `Staff`
// in place of `User` refuses anyone whose rank is below an executive's.
import calls

pub type Role = lead | executive | admin

// The gap is for roles that are added later, since a saved rank can't change its meaning.
pub table Role.rank(self) -> Int {
  :lead      => 0
  :executive => 1
  :admin     => 5
}

pub fn with_rank(rank: Int) -> Role {
  Role.all.filter(role => role.rank() <= rank).max_by(role => role.rank()) else :lead
}

// An admin counts as an executive too.
pub fn is_executive(rank: Int) -> Bool {
  // The rules and the access checks both call this, so no other proof would notice a slip in it.
  claim every role: Role {
    if rank == role.rank() { result == (role is not :lead) }
  }

  rank >= Role.executive.rank()
}

pub fn check_at_least(rank: Int, least: Role) {
  if rank < least.rank() { fail calls.forbidden("You aren't allowed to do that.") }
}
