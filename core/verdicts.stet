// Judges one pool against its rule.
part proofs/verdicts

import ./meaning {
  History, Pool, Unlogged, admitted_weight, always_break, could_be_during, countable_weight,
  fits_window_or_quota_in_excerpt, is_always_obeyed, is_placement, is_refusal, needs_no_debt,
  outweighs_first_allowance, possible_weight, stand_for, surely_had_room,
}
import ./peaks { Peak, find_peak, measures_pool }
import ./refusals { Coverage, justifiable_refusals }
import ./rules { Rate, Rule, Weight }
import ./searches { Survey }
import ./spans { first_micros }
import ./tallies { TooHeavy }
import ./traffic { Traffic }
import ./violations { Violation, find_violations, is_sound, report_every_period }

pub data Verdict { violations: List<Violation>, peak: Peak?, justifiable_refusals: List<Size> }

pub fn judge_pool(take traffic: Traffic, rule: Rule, coverage: Coverage) -> Verdict fails TooHeavy {
  claim if fails { countable_weight((old traffic).pool()) > Int.max_value() }
  claim if succeeds { is_verdict_on(result, (old traffic).pool(), rule, coverage) }

  survey = Survey(traffic, rule)
  Verdict {
    peak: find_peak(traffic, proof_only(rule), survey),
    justifiable_refusals: justifiable_refusals(traffic, rule, coverage),
    violations: find_violations(traffic, rule, survey),
  }
}

pub spec fn is_verdict_on(verdict: Verdict, pool: Pool, rule: Rule, coverage: Coverage) -> Bool {
  (every violation in verdict.violations {
    violation.pool == pool.name and is_sound(violation, pool, rule)
  })
    and report_every_period(verdict.violations, pool, rule)
    and measures_pool(verdict.peak, pool, rule)
    and excuses_pool(verdict.justifiable_refusals, pool, rule, coverage)
    and every at in verdict.justifiable_refusals {
      is_refusal(pool.log, at)
        and pool.members.has(at)
        and needs_no_debt(pool, rule, at, coverage)
        and outweighs_first_allowance(pool, rule, at, coverage)
    }
}

// The pool had room for each of its refusals that isn't listed.
pub spec fn excuses_pool(listed: [Size], pool: Pool, rule: Rule, coverage: Coverage) -> Bool {
  every at in pool.members {
    if is_refusal(pool.log, at) { listed.has(at) or surely_had_room(pool, rule, at, coverage) }
  }
}
