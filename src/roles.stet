// Each account has one role, which is saved as its rank (`user.role`). Sourcing managers and admins
// are the brand's staff, and an export that takes `Staff` in place of `User` refuses anyone else.
import calls

// The gap in the ranks is for roles that are added later, since a saved rank can't change its
// meaning.
pub table Role | rank: Int | label: Str {
  supplier     | 0         | "Supplier"
  manager      | 1         | "Sourcing manager"
  admin        | 5         | "Admin"
}

pub fn with_rank(rank: Int) -> Role {
  Role.all.filter(role => role.rank <= rank).max_by(role => role.rank) else :supplier
}

pub fn check_at_least(rank: Int, least: Role) {
  if rank < least.rank { fail calls.forbidden("You aren't allowed to do that.") }
}
