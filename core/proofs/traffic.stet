// The lemmas behind the claims on a pool's traffic.
part of traffic

proof fn weighed_as_logged(charges: [Charge], pool: Pool, from: Int, to: Int) {
  require are_charges(charges, pool)
  claim if pool.in_force == Span.all_time() {
    inside_weight(charges, from, to) == sure_weight(pool, from, to)
  }

  claim overlapping_weight(charges, from, to) == possible_weight(pool, from, to)

  if pool.members.size > 0 {
    last = pool.members.size - 1
    weighed_as_logged(charges[..last], pool.only(pool.members[..last]), from, to)
  }
}

proof fn placed_within(charges: [Charge], pool: Pool, times: [Int], from: Int, to: Int) {
  require is_placement(pool.log, times), are_charges(charges, pool)
  claim admitted_weight(pool, times, from, to) <= overlapping_weight(charges, from, to)

  if pool.members.size > 0 {
    last = pool.members.size - 1
    placed_within(charges[..last], pool.only(pool.members[..last]), times, from, to)
  }
}
