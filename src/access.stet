// Who may do what.

// Each role may do all that the ones above it may.
pub table Role | rank: Int {
  resident     | 0
  driver       | 1
  clerk        | 2
  admin        | 3
}
