// Each account has one role, which is saved as its rank (`user.role`). A higher rank doesn't
// include a lower one: access.stet says what each role may do.

pub type Role = waiting | salesperson | dispatcher | manager

// A new account has rank 0. The gap is for later roles, since a saved rank can't change its
// meaning.
pub table Role.rank(self) -> Int {
  :waiting     => 0
  :salesperson => 1
  :dispatcher  => 2
  :manager     => 5
}

pub table with_rank(rank: Int) -> Role {
  1    => :salesperson
  2    => :dispatcher
  5    => :manager
  else => :waiting
}

claim every role: Role { with_rank(role.rank()) == role }
