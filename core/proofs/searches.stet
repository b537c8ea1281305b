// The lemmas on what the search for possible bursts rules out.
part of searches

pub proof fn obeys_its_bound(
  readings: [Reading],
  charges: [Charge],
  pool: Pool,
  rule: Rule,
  capacity: Weight,
) {
  require bound_every_period(readings, rule, charges), charges_cover(charges, pool)
  require need_at_most(readings, capacity)
  claim is_always_obeyed(pool, rule.with_capacity(capacity))

  prove every from: Int {
    every to: Int {
      if from <= to { is_kept_during(pool, rule.with_capacity(capacity), from, to) }
    }
  } by {
    keeps_its_bound(readings, charges, pool, rule, capacity, from, to)
  }
}

pub proof fn keeps_its_bound(
  readings: [Reading],
  charges: [Charge],
  pool: Pool,
  rule: Rule,
  capacity: Weight,
  from: Int,
  to: Int,
) {
  require bound_every_period(readings, rule, charges), charges_cover(charges, pool)
  require Int.min_value() <= from <= to, is_enough_during(capacity, readings, charges, from, to)
  claim is_kept_during(pool, rule.with_capacity(capacity), from, to)

  end = min(to, last_micros)
  bound = rule.with_capacity(capacity)
  prove if from <= end { is_enough_during(capacity, readings, charges, from, end) }
  prove if from <= end {
    permits(bound, overlapping_weight(charges, from, end), from, end)
  }

  prove every times: List<Int> {
    if is_placement(pool.log, times) {
      permits(bound, admitted_weight(pool, times, from, to), from, to)
    }
  } by {
    placed = admitted_weight(pool, times, from, to)
    prove placed == admitted_weight(pool, times, from, end)
    if from <= end {
      permits_less(bound, overlapping_weight(charges, from, end), from, end, placed, to)
    } else {
      prove placed == 0
    }
  }
}

proof fn permits_less(rule: Rule, weight: Int, from: Int, to: Int, lighter: Int, later: Int) {
  require permits(rule, weight, from, to), lighter <= weight, to <= later
  claim permits(rule, lighter, from, later)
}
