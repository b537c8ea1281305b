// The lemmas behind the claims on a pool's traffic.
part of traffic

proof fn weighed_as_logged(
  charges: [Charge],
  log: [Decision],
  admissions: [Size],
  in_force: Span,
  from: Int,
  to: Int,
) {
  require are_charges(charges, admissions, log, in_force)
  claim if in_force == Span.all_time() {
    inside_weight(charges, from, to) == sure_weight(log, admissions, from, to)
  }

  claim overlapping_weight(charges, from, to)
    == possible_weight(log, admissions, in_force, from, to)

  if admissions.size > 0 {
    last = admissions.size - 1
    weighed_as_logged(charges[..last], log, admissions[..last], in_force, from, to)
  }
}

proof fn placed_within(
  charges: [Charge],
  log: [Decision],
  admissions: [Size],
  in_force: Span,
  times: [Int],
  from: Int,
  to: Int,
) {
  require is_placement(log, times), are_charges(charges, admissions, log, in_force)
  claim admitted_weight(log, admissions, in_force, times, from, to)
    <= overlapping_weight(charges, from, to)

  if admissions.size > 0 {
    last = admissions.size - 1
    placed_within(charges[..last], log, admissions[..last], in_force, times, from, to)
  }
}
