// The lemmas behind the claims on violations.
part of violations

// No reading that's over the limit bears on a period that's clear of the violations.
proof fn every_period_is_reported(
  violations: [Violation],
  readings: [Reading],
  pool: Str,
  rule: Rule,
  in_force: Span,
  charges: [Charge],
  log: [Decision],
  members: [Size],
) {
  require bound_every_period(readings, rule, charges),
    charges_cover(charges, log, members, in_force)
  require every violation in violations { violation.pool == pool }
  require every reading in readings {
    if reading.needed > rule.capacity() {
      any violation in violations { takes_in(violation.period, reading, charges) }
    }
  }

  claim report_every_period(violations, pool, rule, in_force, log, members)

  prove every from: Int {
    every to: Int {
      if from <= to and not is_accused(pool, violations, from, to) {
        is_kept_during(rule, in_force, log, members, from, to)
      }
    }
  } by {
    keeps_its_bound(readings, rule, in_force, charges, log, members, rule.capacity(), from, to)
  }
}

// An admission that was set aside can't fall in a period that's clear of the violations.
proof fn the_rest_is_enough(
  definite: [Violation],
  possible: [Violation],
  pool: Str,
  rule: Rule,
  in_force: Span,
  log: [Decision],
  members: [Size],
  rest: [Size],
) {
  require are_members(members, log), are_members(rest, log)
  require every violation in definite { violation.pool == pool }
  require every at in members {
    rest.has(at) or is_accounted_for(log[at].time, in_force, definite)
  }

  require report_every_period(possible, pool, rule, in_force, log, rest)
  claim report_every_period(definite + possible, pool, rule, in_force, log, members)

  prove every from: Int {
    every to: Int {
      every times: List<Int> {
        if is_placement(log, times) and not is_accused(pool, definite, from, to) {
          admitted_weight(log, members, in_force, times, from, to)
            <= admitted_weight(log, rest, in_force, times, from, to)
        }
      }
    }
  } by {
    fewer_weigh_less(log, members, rest, in_force, times, from, to)
  }
}
