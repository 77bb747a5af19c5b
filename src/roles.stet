// Each account has one role, which is saved as its rank (`user.role`). Being a manager isn't a
// role: it follows from the reporting lines.

pub type Role = member | director

// The gap is for roles that are added later, since a saved rank can't change its meaning.
pub table Role.rank(self) -> Int {
  :member   => 0
  :director => 5
}

pub fn is_director(rank: Int) -> Bool { rank >= Role.director.rank() }

claim every role: Role { is_director(role.rank()) == (role is :director) }
