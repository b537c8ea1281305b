// Judges a log against all of its limits.
import ./decisions { Decision }
import ./meaning {
  draws_on, is_always_obeyed, is_refusal, pool_members, roomier_is_obeyed, surely_had_room,
}
import ./peaks { Peak, sort_heaviest_first }
import ./refusals { Coverage }
import ./rules { Rule, Weight }
import ./scopes { KeyIndex, Scope, are_pools, sort_uniquely }
import ./tallies { TooHeavy }
import ./verdicts { excuses_pool, judge_pool }
import ./violations { Violation, is_accused, is_sound }

// A promise that each of the scope's pools keeps to the rule. The name is only for the reader.
pub data Limit { name: Text, scope: Scope, rule: Rule }

// How the traffic measured up to one limit.
pub data Finding {
  limit: Limit,
  // These are in order of time.
  violations: List<Violation>,
  // The worst burst in each pool that admitted anything, heaviest first.
  peaks: List<Peak>,
  // The promised rule, with the least capacity that every pool obeyed wherever the times fall.
  tightest: Rule,
  // The positions of the refusals that this limit could justify, in increasing order.
  justifiable_refusals: List<Size>,
}

pub data Report {
  // One for each limit, in the order that they were given.
  findings: List<Finding>,
  // The positions of the refusals that were made while every limit on them had room, wherever the
  // times fall.
  needless_refusals: List<Size>,
  // The positions of the decisions that no limit covers.
  unlimited: List<Size>,
}

pub fn audit(log: [Decision], limits: [Limit], coverage: Coverage) -> Report fails TooHeavy {
  claim if succeeds { result.findings.map(finding => finding.limit) == limits }

  // Each violation lists admissions that weigh more than its limit allows, and that could break it.
  // If it's definite, they break it wherever their times fall.
  claim if succeeds {
    every finding in result.findings { accuses_rightly(finding, log) }
  }

  // Wherever the times fall, each pool obeyed the tightest rule, and one with no violation obeyed
  // the promised rule.
  claim if succeeds {
    every finding in result.findings { misses_nothing(finding, log) }
  }

  // A refusal is only called needless if every pool that it draws on, under every limit, had room
  // for it wherever the times fall, and whatever an excerpt left out.
  claim if succeeds {
    every at in result.needless_refusals {
      is_refusal(log, at) and every limit in limits { had_room_under(limit, log, at, coverage) }
    }
  }

  index = KeyIndex(log)
  var findings = List<Finding>(), is_limited = List.filled(log.size, false)
  for done, limit in limits {
    invariant findings.size == done and every i, finding in findings {
      finding.limit == limits[i]
        and accuses_rightly(finding, log)
        and excuses_enough(finding, log, coverage)
        and misses_nothing(finding, log)
    }

    pools = index.pools(limit.scope)
    findings.push(judge(log, limit, pools, coverage))
    for _, members in pools {
      for at in members { is_limited[at] = true }
    }
  }

  Report {
    needless_refusals: needless_refusals(log, findings),
    findings,
    unlimited: positions_where(log.size, at => not is_limited[at]),
  }
}

fn needless_refusals(log: [Decision], findings: [Finding]) -> List<Size> {
  claim every at in result {
    is_refusal(log, at) and every finding in findings { not finding.justifiable_refusals.has(at) }
  }

  var is_justifiable = List.filled(log.size, false)
  for done, finding in findings {
    invariant every each in findings[..done] {
      are_marked(each.justifiable_refusals, is_justifiable)
    }

    for at in finding.justifiable_refusals { is_justifiable[at] = true }
  }

  positions_where(log.size, at => log[at].outcome is :refused and not is_justifiable[at])
}

fn judge(log: [Decision], limit: Limit, pools: Map<Text, List<Size>>, coverage: Coverage) -> Finding
    fails TooHeavy {
  proved require are_pools(pools, log, limit.scope)
  claim if succeeds { result.limit == limit and accuses_rightly(result, log) }
  claim if succeeds {
    excuses_enough(result, log, coverage) and misses_nothing(result, log)
  }

  var violations = List<Violation>(), peaks = List<Peak>(), justifiable = List<Size>()
  var needed: Weight = 0
  for pool, members in pools {
    invariant every violation in violations { is_true_of(violation, limit, log) }
    invariant every name, positions in pools {
      if not _rest.has(name) {
        excuses_pool(justifiable, limit.rule, log, positions, coverage)
          and (is_accused(name, violations) or is_always_obeyed(limit.rule, log, positions))
          and is_always_obeyed(limit.rule.with_capacity(needed), log, positions)
      }
    }

    verdict = judge_pool(log, pool, members, limit.rule, coverage)
    most = max(needed, verdict.needed())
    proof roomier_is_obeyed(limit.rule, verdict.needed(), most, log, members)
    needed = most
    violations.append(verdict.violations)
    justifiable.append(verdict.justifiable_refusals)
    if verdict.peak is some(peak) { peaks.push(peak) }
  }

  violations.sort_by(violation => (violation.period.from, violation.pool[..]))
  sort_heaviest_first(edit peaks)
  sort_uniquely(edit justifiable)
  tightest = limit.rule.with_capacity(needed)
  prove every pool: Text { accounts_for(pool, limit, violations, tightest, log) }
  Finding { limit, violations, peaks, tightest, justifiable_refusals: justifiable }
}

fn positions_where(size: Size, is_wanted: pure fn(Size) -> Bool) -> List<Size> {
  claim every at in result { at < size and is_wanted(at) }

  var positions = List<Size>()
  for at in 0..size {
    if is_wanted(at) { positions.push(at) }
  }

  positions
}

spec fn accuses_rightly(finding: Finding, log: [Decision]) -> Bool {
  every violation in finding.violations { is_true_of(violation, finding.limit, log) }
}

spec fn is_true_of(violation: Violation, limit: Limit, log: [Decision]) -> Bool {
  is_sound(violation, limit.rule, log, pool_members(log, limit.scope, violation.pool, log.size))
}

spec fn misses_nothing(finding: Finding, log: [Decision]) -> Bool {
  finding.tightest == finding.limit.rule.with_capacity(finding.tightest.capacity())
    and every pool: Text {
      accounts_for(pool, finding.limit, finding.violations, finding.tightest, log)
    }
}

spec fn accounts_for(
  pool: Str,
  limit: Limit,
  violations: [Violation],
  tightest: Rule,
  log: [Decision],
) -> Bool {
  members = pool_members(log, limit.scope, pool, log.size)
  is_always_obeyed(tightest, log, members)
    and (is_accused(pool, violations) or is_always_obeyed(limit.rule, log, members))
}

spec fn excuses_enough(finding: Finding, log: [Decision], coverage: Coverage) -> Bool {
  every at in 0..log.size {
    if is_refusal(log, at) {
      finding.justifiable_refusals.has(at) or had_room_under(finding.limit, log, at, coverage)
    }
  }
}

spec fn had_room_under(limit: Limit, log: [Decision], at: Int, coverage: Coverage) -> Bool {
  0 <= at < log.size and every pool: Text {
    if draws_on(log[at], limit.scope, pool) {
      surely_had_room(limit.rule, log, pool_members(log, limit.scope, pool, log.size), at, coverage)
    }
  }
}

spec fn are_marked(positions: [Size], marks: [Bool]) -> Bool {
  every at in positions { at < marks.size and marks[at] }
}
