// Who may do what.
import json { Json }

// Each role may do all that those of a lower rank may.
pub table Role | rank: Int {
  resident     | 0
  driver       | 1
  clerk        | 2
  admin        | 3
}

pub Role is Json

pub fn Role.of_rank(rank: Int) -> Role {
  Role.all.first_where(role => role.rank == rank) else panic("accounts only get these roles")
}
