// Judges one pool against its rule.
import ./decisions { Decision }
import ./meaning { are_members, is_always_obeyed, is_refusal, listed_weight, surely_had_room }
import ./peaks { Peak, find_peak, measures_pool }
import ./refusals { Coverage, justifiable_refusals, stand_in_weight }
import ./rules { Rule }
import ./tallies { TooHeavy }
import ./traffic { Traffic, obeys_its_bound }
import ./violations { Violation, find_violations, is_accused, is_sound }

pub data Verdict { violations: List<Violation>, peak: Peak?, justifiable_refusals: List<Size> }

pub fn judge_pool(
  log: [Decision],
  pool: Str,
  members: [Size],
  rule: Rule,
  coverage: Coverage,
) -> Verdict fails TooHeavy {
  proved require are_members(members, log)
  claim if fails {
    listed_weight(log, members) + stand_in_weight(rule, coverage) > Int.max_value()
  }

  claim if succeeds {
    every at in result.justifiable_refusals { is_refusal(log, at) }
  }

  claim if succeeds {
    every violation in result.violations {
      violation.pool == pool and is_sound(violation, rule, log, members)
    }
  }

  claim if succeeds {
    is_accused(pool, result.violations) or is_always_obeyed(rule, log, members)
  }

  claim if succeeds { measures_pool(result.peak, pool, rule, log, members) }
  claim if succeeds {
    excuses_pool(result.justifiable_refusals, rule, log, members, coverage)
  }

  traffic = Traffic(log, members)
  searches = traffic.search(rule)
  verdict = Verdict {
    violations: find_violations(pool, rule, traffic, searches),
    peak: find_peak(pool, proof_only(rule), traffic, searches),
    justifiable_refusals: justifiable_refusals(log, members, rule, traffic.charges, coverage),
  }

  spec possible = searches[searches.size - 1].readings
  prove is_accused(pool, verdict.violations) or is_always_obeyed(rule, log, members) by {
    if verdict.violations.is_empty() {
      obeys_its_bound(possible, rule, traffic.charges, log, members, rule.capacity())
    } else {
      prove verdict.violations[0].pool == pool
    }
  }

  verdict
}

// The pool had room for each of its refusals that isn't listed.
pub spec fn excuses_pool(
  listed: [Size],
  rule: Rule,
  log: [Decision],
  members: [Size],
  coverage: Coverage,
) -> Bool {
  every at in members {
    if is_refusal(log, at) {
      listed.has(at) or surely_had_room(rule, log, members, at, coverage)
    }
  }
}
