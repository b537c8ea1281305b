// The lemmas behind the claims on violations.
part of violations

// No reading that's over the limit bears on a period that's clear of the violations.
proof fn every_period_is_reported(
  violations: [Violation],
  readings: [Reading],
  charges: [Charge],
  pool: Pool,
  rule: Rule,
) {
  require bound_every_period(readings, rule, charges), charges_cover(charges, pool)
  require every violation in violations { violation.pool == pool.name }
  require every reading in readings {
    if reading.needed > rule.capacity() {
      any violation in violations { takes_in(violation.period, reading, charges) }
    }
  }

  claim report_every_period(violations, pool, rule)

  prove every from: Int {
    every to: Int {
      if from <= to and not is_accused(pool.name, violations, from, to) {
        is_kept_during(pool, rule, from, to)
      }
    }
  } by {
    keeps_its_bound(readings, charges, pool, rule, rule.capacity(), from, to)
  }
}

// An admission that was set aside can't fall in a period that's clear of the violations.
proof fn the_rest_is_enough(
  definite: [Violation],
  possible: [Violation],
  rest: [Size],
  pool: Pool,
  rule: Rule,
) {
  require are_members(pool.members, pool.log), are_members(rest, pool.log)
  require every violation in definite { violation.pool == pool.name }
  require every at in pool.members {
    rest.has(at) or is_accounted_for(pool.log[at].time, pool.in_force, definite)
  }

  require report_every_period(possible, pool.only(rest), rule)
  claim report_every_period(definite + possible, pool, rule)

  prove every from: Int {
    every to: Int {
      every times: List<Int> {
        if is_placement(pool.log, times) and not is_accused(pool.name, definite, from, to) {
          admitted_weight(pool, times, from, to)
            <= admitted_weight(pool.only(rest), times, from, to)
        }
      }
    }
  } by {
    fewer_weigh_less(pool.members, pool.only(rest), times, from, to)
  }
}
