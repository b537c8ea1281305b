// The lemmas behind the claims on a pool's traffic.
part of traffic

proof fn weighed_as_logged(
  charges: [Charge],
  log: [Decision],
  positions: [Size],
  in_force: Span,
  from: Int,
  to: Int,
) {
  require are_charges(charges, positions, log, in_force)
  claim if in_force == Span.all_time() {
    inside_weight(charges, from, to) == sure_weight(log, positions, from, to)
  }

  claim overlapping_weight(charges, from, to) == possible_weight(log, positions, in_force, from, to)

  if positions.size > 0 {
    last = positions.size - 1
    weighed_as_logged(charges[..last], log, positions[..last], in_force, from, to)
  }
}

proof fn placed_within(
  charges: [Charge],
  log: [Decision],
  positions: [Size],
  in_force: Span,
  times: [Int],
  from: Int,
  to: Int,
) {
  require is_placement(log, times), are_charges(charges, positions, log, in_force)
  claim admitted_weight(log, positions, in_force, times, from, to)
    <= overlapping_weight(charges, from, to)

  if positions.size > 0 {
    last = positions.size - 1
    placed_within(charges[..last], log, positions[..last], in_force, times, from, to)
  }
}
