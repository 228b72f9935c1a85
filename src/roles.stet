// Each account has one role, which is saved as its rank (`user.role`). An export that takes `Staff`
// in place of `User` refuses anyone but a foreman.

pub type Role = joiner | foreman

// The gap is for roles that are added later, since a saved rank can't change its meaning.
pub table Role.rank(self) -> Int {
  :joiner  => 0
  :foreman => 5
}

pub fn with_rank(rank: Int) -> Role {
  if rank >= Role.foreman.rank() { :foreman } else { :joiner }
}
