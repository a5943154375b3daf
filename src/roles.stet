// Each account has one role, which is saved as its rank (`user.role`). The conservators are the
// server's staff, so an export that takes `Staff` in place of `User` refuses a guide.

pub type Role = guide | conservator

// The gap is for roles that are added later, since a saved rank can't change its meaning.
pub table Role.rank(self) -> Int {
  :guide       => 0
  :conservator => 5
}

pub fn is_conservator(rank: Int) -> Bool {
  // The rules and the code both call this, so only this claim would notice a mistake in it.
  claim if rank == Role.guide.rank() { not result }

  rank >= Role.conservator.rank()
}

pub fn with_rank(rank: Int) -> Role {
  if is_conservator(rank) { :conservator } else { :guide }
}
