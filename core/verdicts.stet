// Judges one pool against its rule.
part proofs/verdicts

import ./decisions { Decision }
import ./meaning {
  History, Unlogged, admitted_weight, always_break, could_be_during, countable_weight,
  fits_window_or_quota_in_excerpt, is_always_obeyed, is_placement, is_refusal,
  outweighs_first_allowance, needs_no_debt, possible_weight, stand_for, surely_had_room,
}
import ./peaks { Peak, find_peak, measures_pool }
import ./refusals { Coverage, justifiable_refusals }
import ./rules { Rate, Rule, Weight }
import ./searches { Survey }
import ./spans { Span, first_micros }
import ./tallies { TooHeavy }
import ./traffic { Traffic }
import ./violations { Violation, find_violations, is_sound, report_every_period }

pub data Verdict { violations: List<Violation>, peak: Peak?, justifiable_refusals: List<Size> }

// Of the pool's members, it only needs those that could have come while the limit was in force.
pub fn judge_pool(
  log: [Decision],
  pool: Str,
  present: [Size],
  members: ProofOnly<List<Size>>,
  rule: Rule,
  in_force: Span,
  coverage: Coverage,
) -> Verdict fails TooHeavy {
  proved require stand_for(present, members, log, in_force)
  claim if fails { countable_weight(log, members, in_force) > Int.max_value() }
  claim if succeeds {
    every at in result.justifiable_refusals { is_refusal(log, at) }
  }

  claim if succeeds {
    every at in result.justifiable_refusals {
      members.has(at)
        and needs_no_debt(rule, in_force, log, members, at, coverage)
        and outweighs_first_allowance(rule, in_force, log, members, at, coverage)
    }
  }

  claim if succeeds {
    every violation in result.violations {
      violation.pool == pool and is_sound(violation, rule, in_force, log, members)
    }
  }

  claim if succeeds {
    report_every_period(result.violations, pool, rule, in_force, log, members)
  }

  claim if succeeds {
    measures_pool(result.peak, pool, rule, in_force, log, members)
  }

  claim if succeeds {
    excuses_pool(result.justifiable_refusals, rule, in_force, log, members, coverage)
  }

  traffic = Traffic(pool, log, present, in_force)
  proof absent_members_add_nothing(log, present, members, in_force)
  survey = Survey(traffic, rule)
  verdict = Verdict {
    peak: find_peak(traffic, proof_only(rule), survey),
    justifiable_refusals: justifiable_refusals(traffic, rule, coverage),
    violations: find_violations(traffic, rule, survey),
  }

  proof same_violations(verdict.violations, pool, rule, in_force, log, present, members)
  proof same_peak(verdict.peak, pool, rule, in_force, log, present, members)
  proof same_refusals(verdict.justifiable_refusals, rule, in_force, log, present, members, coverage)
  verdict
}

// The pool had room for each of its refusals that isn't listed.
pub spec fn excuses_pool(
  listed: [Size],
  rule: Rule,
  in_force: Span,
  log: [Decision],
  members: [Size],
  coverage: Coverage,
) -> Bool {
  every at in members {
    if is_refusal(log, at) {
      listed.has(at) or surely_had_room(rule, in_force, log, members, at, coverage)
    }
  }
}
