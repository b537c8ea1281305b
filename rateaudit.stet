// Audits a rate limiter against the limits that were promised. It finds violations, needless
// refusals, the heaviest windows and the tightest limits that the traffic obeyed, from a log whose
// times are uncertain.

pub module
must not panic

import ./core/audits
import ./core/bursts
import ./core/decisions
import ./core/meaning
import ./core/peaks
import ./core/promises
import ./core/refusals
import ./core/resets
import ./core/rules
import ./core/scopes
import ./core/spans
import ./core/statements
import ./core/tallies
import ./core/violations

pub type Span = spans.Span
pub type Weight = rules.Weight
pub type Rate = rules.Rate
pub type Resets = resets.Resets
pub type Rule = rules.Rule
pub type Outcome = decisions.Outcome
pub type Decision = decisions.Decision
pub type Scope = scopes.Scope
pub type Limit = promises.Limit
pub type Coverage = refusals.Coverage
pub type Report = audits.Report
pub type Finding = audits.Finding
pub type Violation = violations.Violation
pub type Certainty = violations.Certainty
pub type Burst = bursts.Burst
pub type Peak = peaks.Peak
pub type Allowance = peaks.Allowance
pub type PeriodUse = statements.PeriodUse
pub type TooHeavy = tallies.TooHeavy

// Judges a log of decisions, in any order, against the promised limits. The report refers to each
// decision by its position in the log. `coverage` says whether the log has the limiter's whole
// history, since a refusal near the edge of an excerpt may have a reason that it doesn't show. Each
// limit only judges the decisions that were made while it was in force.
pub fn audit(log: [Decision], limits: [Limit], coverage: Coverage) -> Report fails TooHeavy {
  claim if fails {
    any limit in limits { meaning.is_too_heavy(promises.pools_under(limit, log)) }
  }

  claim if succeeds {
    identical(result.findings.map(finding => finding.limit), limits)
  }

  // Each violation lists admissions that weigh more than its limit allows, and that could break it.
  // If it's definite, they break it wherever their times fall.
  claim if succeeds {
    every finding in result.findings { audits.accuses_rightly(finding, log) }
  }

  // Every period in which a pool could have broken its limit overlaps one of its violations.
  claim if succeeds {
    every finding in result.findings { audits.misses_nothing(finding, log) }
  }

  // Every pool obeyed the tightest rule wherever the times fall, and no tighter one would do. The
  // peaks are as for `heaviest_windows`.
  claim if succeeds {
    every finding in result.findings { audits.measures_rightly(finding, log) }
  }

  // A refusal is only called needless if every pool that it draws on, under every limit, had room
  // for it wherever the times fall, and whatever an excerpt left out. A bucket stops at empty.
  claim if succeeds {
    every at in result.needless_refusals {
      meaning.is_refusal(log, at)
        and every limit in limits { audits.had_room_under(limit, log, at, coverage) }
    }
  }

  // A limit only justifies a refusal that could have come while it was in force, and never by
  // weight from before it started. Under a quota, weight that was surely admitted before a reset
  // never justifies a refusal that surely came after it. Under a bucket, earlier weight never
  // justifies more than an empty bucket would.
  claim if succeeds {
    every finding in result.findings { audits.has_fresh_excuses(finding, log, coverage) }
  }

  // A decision is listed as unlimited just if no limit on its keys could have been in force.
  claim if succeeds { audits.lists_the_unlimited(result.unlimited, limits, log) }

  audits.audit(log, limits, coverage)
}

// Finds the heaviest window of this length in each pool that admitted anything, heaviest first. The
// first one's `possible.needed` is the tightest such limit that all the pools surely obeyed.
pub fn heaviest_windows(log: [Decision], scope: Scope, length: Duration) -> List<Peak>
    fails TooHeavy {
  require length > 0s
  claim if fails { meaning.is_too_heavy(meaning.pools_in(log, scope)) }

  // Each pool that admitted anything has one peak. Wherever the times fall, its fullest window held
  // from `certain.needed` through `possible.needed`, and some times make it the latter.
  claim if succeeds {
    peaks.are_peaks(result, meaning.pools_in(log, scope), Rule.per_window(0, length))
  }

  peaks.heaviest_windows(log, scope, length)
}

// Finds the burst allowance that a token bucket for each pool would have needed, at each of these
// sustained rates.
pub fn burst_allowances(log: [Decision], scope: Scope, rates: [Rate]) -> List<Allowance>
    fails TooHeavy {
  claim if fails { meaning.is_too_heavy(meaning.pools_in(log, scope)) }
  claim if succeeds { result.map(allowance => allowance.rate) == rates }

  // A burst of less than `at_least` was broken wherever the times fall, and `at_most` is the
  // smallest that every pool is sure to have obeyed.
  claim if succeeds {
    every allowance in result { peaks.is_allowance(allowance, log, scope) }
  }

  peaks.burst_allowances(log, scope, rates)
}

// States what each pool used in each period, in order of the pool's name and then of time. It only
// lists the periods that hold the earliest or the latest time of one of the pool's admissions.
pub fn statement_of_use(log: [Decision], scope: Scope, resets: Resets) -> List<PeriodUse>
    fails TooHeavy {
  claim if fails { meaning.is_too_heavy(meaning.pools_in(log, scope)) }

  // Each line is for one whole period. Wherever the times fall, the pool's use in it was from
  // `at_least`, which must have fallen there, through `at_most`, which could have.
  claim if succeeds {
    every line in result {
      statements.is_true_use(line, meaning.pools_in(log, scope).named(line.pool), resets)
    }
  }

  // No period that holds the earliest or the latest time of an admission is left out.
  claim if succeeds {
    every name: Text {
      statements.states_every_end(result, meaning.pools_in(log, scope).named(name))
    }
  }

  statements.statement_of_use(log, scope, resets)
}
