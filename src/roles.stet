// Each account has one role, which is saved as its rank. A role may do all that the lower ones may.
pub type Role = viewer | developer | deputy | manager

// The gaps are for roles that are added later, since a saved rank can't change its meaning.
pub table Role.rank(self) -> Int {
  :viewer    => 0
  :developer => 2
  :deputy    => 4
  :manager   => 6
}

// The rules compare ranks, so two roles that shared one would have each other's rights.
claim Role.viewer.rank() < Role.developer.rank() < Role.deputy.rank() < Role.manager.rank()

pub fn with_rank(rank: Int) -> Role {
  Role.all.filter(role => role.rank() <= rank).max_by(role => role.rank()) else :viewer
}
