// Each account has one role, which is saved as its rank (`user.role`). Each role may do all that
// the ones below it may. An export that takes `Staff` refuses anyone below a secretary.
import calls

// Whoever joins by themselves starts at rank 0, so that a stranger can't sign up and vote. The gap
// is for roles that are added later, since a saved rank can't change its meaning.
pub table Role | rank: Int | title: Str {
  waiting      | 0         | "Waiting"
  member       | 1         | "Member"
  secretary    | 2         | "Secretary"
  measurer     | 5         | "Measurer"
}

pub fn with_rank(rank: Int) -> Role {
  Role.all.filter(role => role.rank <= rank).max_by(role => role.rank) else :waiting
}

// The least role that can invite someone to this one.
pub fn Role.invited_by(self) -> Role {
  if self is :member { :secretary } else { :measurer }
}

pub fn check_at_least(rank: Int, least: Role) {
  if rank < least.rank { fail calls.forbidden("Only a {least.name} can do that.") }
}
