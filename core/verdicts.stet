// Judges one pool against its rule.
import ./decisions { Decision }
import ./meaning {
  are_members, is_refusal, countable_weight, needs_no_inherited_weight, needs_no_old_weight,
  surely_had_room,
}
import ./peaks { Peak, find_peak, measures_pool }
import ./refusals { Coverage, justifiable_refusals }
import ./rules { Rule }
import ./spans { Span }
import ./tallies { TooHeavy }
import ./traffic { Traffic }
import ./violations { Violation, find_violations, is_sound, report_every_period }

pub data Verdict { violations: List<Violation>, peak: Peak?, justifiable_refusals: List<Size> }

pub fn judge_pool(
  log: [Decision],
  pool: Str,
  members: [Size],
  rule: Rule,
  in_force: Span,
  coverage: Coverage,
) -> Verdict fails TooHeavy {
  proved require are_members(members, log)
  claim if fails { countable_weight(log, members, in_force) > Int.max_value() }
  claim if succeeds {
    every at in result.justifiable_refusals { is_refusal(log, at) }
  }

  claim if succeeds {
    every at in result.justifiable_refusals {
      members.has(at)
        and needs_no_old_weight(rule, in_force, log, members, at, coverage)
        and needs_no_inherited_weight(rule, in_force, log, members, at, coverage)
    }
  }

  claim if succeeds {
    every violation in result.violations {
      violation.pool == pool and is_sound(violation, rule, in_force, log, members)
    }
  }

  claim if succeeds {
    report_every_period(result.violations, pool, rule, in_force, log, members)
  }

  claim if succeeds {
    measures_pool(result.peak, pool, rule, in_force, log, members)
  }

  claim if succeeds {
    excuses_pool(result.justifiable_refusals, rule, in_force, log, members, coverage)
  }

  traffic = Traffic(log, members, in_force)
  searches = traffic.search(rule)
  Verdict {
    peak: find_peak(pool, proof_only(rule), traffic, searches),
    justifiable_refusals: justifiable_refusals(
      log, members, rule, in_force, traffic.charges, coverage,
    ),
    violations: find_violations(log, pool, members, rule, in_force, traffic, searches),
  }
}

// The pool had room for each of its refusals that isn't listed.
pub spec fn excuses_pool(
  listed: [Size],
  rule: Rule,
  in_force: Span,
  log: [Decision],
  members: [Size],
  coverage: Coverage,
) -> Bool {
  every at in members {
    if is_refusal(log, at) {
      listed.has(at) or surely_had_room(rule, in_force, log, members, at, coverage)
    }
  }
}
