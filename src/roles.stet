// Each role may do all that the ones above it in this table may. `rank` is the number that the
// server library stores for a member.
pub table Role | rank: Int {
  volunteer    | 0
  validator    | 1
  coordinator  | 2
}
