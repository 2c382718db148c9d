// Each account has one role, which is saved as its rank (`user.role`). Coordinators are the staff,
// so an export that takes `Staff` in place of `User` refuses a dealer.
pub type Role = dealer | coordinator

// The gap is for roles that are added later, since a saved rank can't change its meaning.
pub table Role.rank(self) -> Int {
  :dealer      => 0
  :coordinator => 5
}

pub fn with_rank(rank: Int) -> Role {
  if rank >= Role.coordinator.rank() { :coordinator } else { :dealer }
}
