// Returns how many of these adults aren't reserved.
pub fn spare_for_a_flight(state: Lab, cage: Adults) -> Size {
  reserve = Reserve(state)
  reservation_of(cage, reserve, move_for_breeders(state, reserve, state.experiment_demands())).spare
}
