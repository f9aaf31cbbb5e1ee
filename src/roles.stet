// Each account has one role, which is saved as its rank (`user.role`). An export that takes `Staff`
// in place of `User` refuses anyone whose rank is below a pattern cutter's.
import calls

pub type Role = firefighter | cutter | admin

// The gap is for roles that you add later, since a saved rank can't change its meaning.
pub table Role.rank(self) -> Int {
  :firefighter => 0
  :cutter      => 1
  :admin       => 5
}

// A new account has rank 0. The rules share these ranks with the code, so they'd miss a slip here.
claim 0 == Role.firefighter.rank() < Role.cutter.rank() < Role.admin.rank()

pub fn with_rank(rank: Int) -> Role {
  Role.all.filter(role => role.rank() <= rank).max_by(role => role.rank()) else :firefighter
}

pub fn check_at_least(rank: Int, least: Role) {
  if rank < least.rank() { fail calls.forbidden("You aren't allowed to do that.") }
}
