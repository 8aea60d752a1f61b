// Each account has one role, which is saved as its rank (`user.role`). An export that takes `Staff`
// in place of `User` refuses anyone whose rank is below an area manager's.
import calls

pub type Role = branch_manager | area_manager | admin

// These numbers are saved with the accounts, so none of them can change its meaning.
pub table Role.rank(self) -> Int {
  :branch_manager => 0
  :area_manager   => 1
  :admin          => 5
}

// The claims on who may see and decide go by these ranks, so they'd all hold if two were the same.
claim Role.branch_manager.rank() < Role.area_manager.rank() < Role.admin.rank()

pub table Role.in_words(self) -> Str {
  :branch_manager => "a branch manager"
  :area_manager   => "an area manager"
  :admin          => "an admin"
}

pub fn with_rank(rank: Int) -> Role {
  Role.all.filter(role => role.rank() <= rank).max_by(role => role.rank()) else :branch_manager
}

pub fn check_at_least(rank: Int, least: Role) {
  if rank < least.rank() { fail calls.forbidden("You aren't allowed to do that.") }
}
