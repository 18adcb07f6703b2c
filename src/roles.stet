// Each account has one role, which is saved as its rank (`user.role`). An export that takes `Staff`
// in place of `User` refuses anyone whose rank is below payroll's. A lead needs no role, since
// each project names its own.
import calls

pub type Role = engineer | payroll | admin

// The gap is for roles that you add later, since a saved rank can't change its meaning.
pub table Role.rank(self) -> Int {
  :engineer => 0
  :payroll  => 1
  :admin    => 5
}

pub fn with_rank(rank: Int) -> Role {
  Role.all.filter(role => role.rank() <= rank).max_by(role => role.rank()) else :engineer
}

// An admin can do all that payroll can.
pub fn is_payroll(rank: Int) -> Bool {
  // The rules and the code both call this, so only this claim would notice a mistake in it.
  claim every role: Role {
    if rank == role.rank() { result == (role is :payroll | :admin) }
  }

  rank >= Role.payroll.rank()
}

pub fn check_at_least(rank: Int, least: Role) {
  if rank < least.rank() { fail calls.forbidden("You aren't allowed to do that.") }
}
