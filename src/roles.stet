// Each account has one role, which is saved as its rank. A higher rank doesn't include a lower
// one's work, so access.stet says what each role may do.

pub type Role = miner | engineer | officer | admin

// The gaps are for roles that are added later, since a saved rank can't change its meaning.
pub table Role.rank(self) -> Int {
  :miner    => 0
  :engineer => 2
  :officer  => 4
  :admin    => 6
}

pub table with_rank(rank: Int) -> Role {
  2    => :engineer
  4    => :officer
  6    => :admin
  else => :miner
}

claim every role: Role { with_rank(role.rank()) == role }
