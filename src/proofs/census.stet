// Compares a correction that's made after an entry with one that's made before it.
part of census

// If a batch can be corrected after an entry, it could have been corrected before it. The entry
// would still have been allowed, and every count would be the same. No entry adds to `first`.
pub fn correction_can_come_first(
  start: Census,
  first: Cohort,
  starting_count: PositiveCount,
  from: Place,
  to: Place,
  count: Count,
) -> ProofOnly<Bool> {
  require from != to and to != :alive(first)

  claim result

  var late = copy start, early = copy start
  is_allowed_late = late.shift(from, to, count) and late.correct(first, starting_count)
  is_allowed_early = early.correct(first, starting_count) and early.shift(from, to, count)
  proof_only(
    if is_allowed_late {
      is_allowed_early
        and early.starting_count == late.starting_count
        and every place: Place { early.count(place) == late.count(place) }
    }
  )
}
