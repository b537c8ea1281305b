// The lemmas behind the claims on a pool's traffic.
part of traffic

proof fn weighed_as_logged(
  charges: [Charge],
  log: [Decision],
  positions: [Size],
  in_force: Span,
  from: Int,
  to: Int,
) {
  require are_charges(charges, positions, log, in_force)
  claim if in_force == Span.all_time() {
    inside_weight(charges, from, to) == sure_weight(log, positions, from, to)
  }

  claim overlapping_weight(charges, from, to) == possible_weight(log, positions, in_force, from, to)

  if positions.size > 0 {
    last = positions.size - 1
    weighed_as_logged(charges[..last], log, positions[..last], in_force, from, to)
  }
}

proof fn placed_within(
  charges: [Charge],
  log: [Decision],
  positions: [Size],
  in_force: Span,
  times: [Int],
  from: Int,
  to: Int,
) {
  require is_placement(log, times), are_charges(charges, positions, log, in_force)
  claim admitted_weight(log, positions, in_force, times, from, to)
    <= overlapping_weight(charges, from, to)

  if positions.size > 0 {
    last = positions.size - 1
    placed_within(charges[..last], log, positions[..last], in_force, times, from, to)
  }
}

pub proof fn obeys_its_bound(
  readings: [Reading],
  rule: Rule,
  in_force: Span,
  charges: [Charge],
  log: [Decision],
  members: [Size],
  capacity: Weight,
) {
  require bound_every_period(readings, rule, charges),
    charges_cover(charges, log, members, in_force)
  require need_at_most(readings, capacity)
  claim is_always_obeyed(rule.with_capacity(capacity), in_force, log, members)

  prove every from: Int {
    every to: Int {
      if from <= to {
        is_kept_during(rule.with_capacity(capacity), in_force, log, members, from, to)
      }
    }
  } by {
    keeps_its_bound(readings, rule, in_force, charges, log, members, capacity, from, to)
  }
}

pub proof fn keeps_its_bound(
  readings: [Reading],
  rule: Rule,
  in_force: Span,
  charges: [Charge],
  log: [Decision],
  members: [Size],
  capacity: Weight,
  from: Int,
  to: Int,
) {
  require bound_every_period(readings, rule, charges),
    charges_cover(charges, log, members, in_force)
  require Int.min_value() <= from <= to, is_enough_during(capacity, readings, charges, from, to)
  claim is_kept_during(rule.with_capacity(capacity), in_force, log, members, from, to)

  end = min(to, last_micros)
  bound = rule.with_capacity(capacity)
  prove if from <= end { is_enough_during(capacity, readings, charges, from, end) }
  prove if from <= end {
    permits(bound, overlapping_weight(charges, from, end), from, end)
  }

  prove every times: List<Int> {
    if is_placement(log, times) {
      permits(bound, admitted_weight(log, members, in_force, times, from, to), from, to)
    }
  } by {
    placed = admitted_weight(log, members, in_force, times, from, to)
    prove placed == admitted_weight(log, members, in_force, times, from, end)
    if from <= end {
      permits_less(bound, overlapping_weight(charges, from, end), from, end, placed, to)
    } else {
      prove placed == 0
    }
  }
}

proof fn permits_less(rule: Rule, weight: Int, from: Int, to: Int, lighter: Int, later: Int) {
  require permits(rule, weight, from, to), lighter <= weight, to <= later
  claim permits(rule, lighter, from, later)
}
