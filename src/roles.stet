// Each account has one role, which is saved as its rank (`user.role`). An export that takes `Staff`
// in place of `User` refuses anyone but a grower.

pub type Role = worker | grower

// The gap is for roles that are added later, since a saved rank can't change its meaning.
pub table Role.rank(self) -> Int {
  :worker => 0
  :grower => 5
}

pub fn with_rank(rank: Int) -> Role {
  if rank >= Role.grower.rank() { :grower } else { :worker }
}

// Each rule about growers goes by `rank`, and would still be proved if workers had theirs. An
// account begins at rank 0.
claim with_rank(0) is :worker and every role: Role { with_rank(role.rank()) == role }
