// Judges a log against all of its limits.
import ./decisions { Decision }
import ./listings { Listing, are_pools, sort_uniquely }
import ./meaning {
  admits_any, could_be_during, draws_on, is_refusal, is_tightest, is_too_heavy, needs_no_debt,
  outweighs_first_allowance, surely_had_room,
}
import ./peaks {
  Peak, are_peaks, are_some_peaks, first_is_tightest, has_peak, idle_pools_obey, most_needed,
  sort_heaviest_first,
}
import ./pool_indexes { PoolIndex }
import ./promises { Limit, pools_under }
import ./refusals { Coverage }
import ./rules { Rule }
import ./tallies { TooHeavy }
import ./traffic { Traffic }
import ./verdicts { absent_members_add_nothing, excuses_pool, judge_pool, same_verdict }
import ./violations { Violation, is_sound, report_every_period }

// How the traffic measured up to one limit.
pub data Finding {
  limit: Limit,
  // These are in order of time.
  violations: List<Violation>,
  // The worst burst in each pool that the limit could count an admission of, heaviest first.
  peaks: List<Peak>,
  // The promised rule, with the least capacity that every pool obeyed wherever the times fall.
  tightest: Rule,
  // The positions of the refusals that this limit could justify, in increasing order.
  justifiable_refusals: List<Size>,
}

pub data Report {
  // One for each limit, in the order that they were given.
  findings: List<Finding>,
  // The positions of the refusals that were made while every limit on them had room, wherever the
  // times fall.
  needless_refusals: List<Size>,
  // The positions of the decisions that no limit covers, wherever their times fall.
  unlimited: List<Size>,
}

pub fn audit(log: [Decision], limits: [Limit], coverage: Coverage) -> Report fails TooHeavy {
  claim if fails {
    any limit in limits { is_too_heavy(pools_under(limit, log)) }
  }

  claim if succeeds {
    identical(result.findings.map(finding => finding.limit), limits)
  }

  claim if succeeds {
    every finding in result.findings { accuses_rightly(finding, log) }
  }

  claim if succeeds {
    every finding in result.findings { misses_nothing(finding, log) }
  }

  claim if succeeds {
    every finding in result.findings { measures_rightly(finding, log) }
  }

  claim if succeeds {
    every finding in result.findings { has_fresh_excuses(finding, log, coverage) }
  }

  claim if succeeds {
    every at in result.needless_refusals {
      is_refusal(log, at) and every limit in limits { had_room_under(limit, log, at, coverage) }
    }
  }

  claim if succeeds { lists_the_unlimited(result.unlimited, limits, log) }

  index = PoolIndex(log, limits)
  var findings = List<Finding>(), is_limited = List.filled(log.size, false)
  for done, limit in limits {
    invariant findings.size == done and every i, finding in findings {
      identical(finding.limit, limits[i])
        and accuses_rightly(finding, log)
        and excuses_enough(finding, log, coverage)
        and has_fresh_excuses(finding, log, coverage)
        and misses_nothing(finding, log)
        and measures_rightly(finding, log)
        and are_refusals(finding.justifiable_refusals, log)
    }

    invariant is_limited.size == log.size and every at in 0..log.size {
      is_limited[at] == any each in limits[..done] { could_cover(each, log[at]) }
    }

    by_pool = index.pools(limit.scope, limit.in_force)
    prove every at in 0..log.size {
      could_cover(limit, log[at]) == any _, members in by_pool { members.has(at) }
    }

    mark_members(edit is_limited, by_pool)
    findings.push(judge(log, limit, by_pool, coverage))
  }

  Report {
    needless_refusals: needless_refusals(log, findings),
    findings,
    unlimited: positions_where(log.size, at => not is_limited[at]),
  }
}

fn mark_members(edit marks: List<Bool>, by_pool: Listing) {
  proved require every _, members in by_pool {
    every at in members { at < marks.size }
  }

  claim marks.size == old marks.size and every at in 0..marks.size {
    marks[at] == ((old marks)[at] or any _, members in by_pool { members.has(at) })
  }

  for _, members in by_pool {
    invariant marks.size == old marks.size and every at in 0..marks.size {
      marks[at]
        == ((old marks)[at]
          or any name, listed in by_pool { not _rest.has(name) and listed.has(at) })
    }

    spec before = marks
    for done, at in members {
      invariant marks.size == before.size and every each in 0..marks.size {
        marks[each] == (before[each] or members[..done].has(each))
      }

      marks[at] = true
    }
  }
}

fn needless_refusals(log: [Decision], findings: [Finding]) -> List<Size> {
  proved require every finding in findings { are_refusals(finding.justifiable_refusals, log) }
  claim every at in result {
    is_refusal(log, at) and every finding in findings { not finding.justifiable_refusals.has(at) }
  }

  var is_justifiable = List.filled(log.size, false)
  for done, finding in findings {
    invariant every each in findings[..done] {
      are_marked(each.justifiable_refusals, is_justifiable)
    }

    for at in finding.justifiable_refusals { is_justifiable[at] = true }
  }

  positions_where(log.size, at => log[at].outcome is :refused and not is_justifiable[at])
}

fn judge(log: [Decision], limit: Limit, by_pool: Listing, coverage: Coverage) -> Finding
    fails TooHeavy {
  spec pools = pools_under(limit, log)

  proved require are_pools(by_pool, pools)
  claim if fails { is_too_heavy(pools) }
  claim if succeeds {
    identical(result.limit, limit) and accuses_rightly(result, log)
  }

  claim if succeeds { measures_rightly(result, log) }
  claim if succeeds { has_fresh_excuses(result, log, coverage) }
  claim if succeeds { are_refusals(result.justifiable_refusals, log) }
  claim if succeeds {
    excuses_enough(result, log, coverage) and misses_nothing(result, log)
  }

  var violations = List<Violation>(), peaks = List<Peak>(), justifiable = List<Size>()
  for name, members in by_pool {
    invariant are_some_peaks(peaks, pools, limit.rule)
      and every peak in peaks { not _rest.has(peak.pool) }
    invariant every each, _ in by_pool {
      _rest.has(each) or excuses_pool(justifiable, pools.named(each), limit.rule, coverage)
    }

    invariant every each, _ in by_pool {
      _rest.has(each) or report_every_period(violations, pools.named(each), limit.rule)
    }

    invariant every at in justifiable { has_fresh_excuse(limit, log, at, coverage) }

    proof absent_members_add_nothing(members, pools.named(name))
    verdict = judge_pool(Traffic(name, log, members, limit.in_force), limit.rule, coverage)
    proof same_verdict(verdict, members, pools.named(name), limit.rule, coverage)
    prove every at in verdict.justifiable_refusals { has_fresh_excuse(limit, log, at, coverage) }

    violations.append(verdict.violations)
    justifiable.append(verdict.justifiable_refusals)
    if verdict.peak is some(peak) { peaks.push(peak) }
  }

  // The limit could count nothing in any other pool.
  prove every name: Text { by_pool.has(name) or not admits_any(pools.named(name)) }

  violations.sort_by(violation => (violation.period.from, violation.pool[..]))
  prove every name: Text {
    report_every_period(violations, pools.named(name), limit.rule)
  } by {
    if not by_pool.has(name) { idle_pools_obey(pools.named(name), limit.rule) }
  }

  prove every name: Text { has_peak(peaks, pools.named(name)) }
  sort_heaviest_first(edit peaks)
  proof first_is_tightest(peaks, pools, limit.rule)
  sort_uniquely(edit justifiable)

  // Naming each refusal's pools here saves the prover a long search.
  prove every at in 0..log.size {
    every name: Text {
      if is_refusal(log, at) and not justifiable.has(at) and draws_on(log[at], limit.scope, name) {
        surely_had_room(pools.named(name), limit.rule, at, coverage)
      }
    }
  } by {
    prove pools.named(name).members.has(at)
    prove by_pool.has(name) or not could_be_during(log[at].time, limit.in_force)
  }

  tightest = limit.rule.with_capacity(most_needed(peaks))
  Finding { limit, violations, peaks, tightest, justifiable_refusals: justifiable }
}

fn positions_where(size: Size, is_wanted: pure fn(Size) -> Bool) -> List<Size> {
  claim every at in result { at < size and is_wanted(at) }
  claim every at in 0..size {
    if is_wanted(at) { result.has(at) }
  }

  var positions = List<Size>()
  for at in 0..size {
    if is_wanted(at) { positions.push(at) }
  }

  positions
}

pub spec fn accuses_rightly(finding: Finding, log: [Decision]) -> Bool {
  every violation in finding.violations { is_true_of(violation, finding.limit, log) }
}

spec fn is_true_of(violation: Violation, limit: Limit, log: [Decision]) -> Bool {
  is_sound(violation, pools_under(limit, log).named(violation.pool), limit.rule)
}

pub spec fn misses_nothing(finding: Finding, log: [Decision]) -> Bool {
  (pools, rule) = (pools_under(finding.limit, log), finding.limit.rule)
  every name: Text {
    report_every_period(finding.violations, pools.named(name), rule)
  }
}

pub spec fn measures_rightly(finding: Finding, log: [Decision]) -> Bool {
  (pools, rule) = (pools_under(finding.limit, log), finding.limit.rule)
  identical(finding.tightest, rule.with_capacity(finding.tightest.capacity()))
    and is_tightest(finding.tightest.capacity(), pools, rule)
    and are_peaks(finding.peaks, pools, rule)
}

pub spec fn has_fresh_excuses(finding: Finding, log: [Decision], coverage: Coverage) -> Bool {
  every at in finding.justifiable_refusals { has_fresh_excuse(finding.limit, log, at, coverage) }
}

spec fn has_fresh_excuse(limit: Limit, log: [Decision], at: Size, coverage: Coverage) -> Bool {
  opaque
  any name: Text {
    pool = pools_under(limit, log).named(name)
    pool.members.has(at)
      and needs_no_debt(pool, limit.rule, at, coverage)
      and outweighs_first_allowance(pool, limit.rule, at, coverage)
  }
}

spec fn excuses_enough(finding: Finding, log: [Decision], coverage: Coverage) -> Bool {
  every at in 0..log.size {
    if is_refusal(log, at) {
      finding.justifiable_refusals.has(at) or had_room_under(finding.limit, log, at, coverage)
    }
  }
}

pub spec fn had_room_under(limit: Limit, log: [Decision], at: Int, coverage: Coverage) -> Bool {
  0 <= at < log.size and every name: Text {
    if draws_on(log[at], limit.scope, name) {
      surely_had_room(pools_under(limit, log).named(name), limit.rule, at, coverage)
    }
  }
}

pub spec fn lists_the_unlimited(listed: [Size], limits: [Limit], log: [Decision]) -> Bool {
  (every at in listed { at < log.size }) and every at in 0..log.size {
    listed.has(at) == not any limit in limits { could_cover(limit, log[at]) }
  }
}

spec fn could_cover(limit: Limit, decision: Decision) -> Bool {
  opaque
  could_be_during(decision.time, limit.in_force)
    and any name: Text { draws_on(decision, limit.scope, name) }
}

spec fn are_refusals(positions: [Size], log: [Decision]) -> Bool {
  every at in positions { is_refusal(log, at) }
}

spec fn are_marked(positions: [Size], marks: [Bool]) -> Bool {
  every at in positions { at < marks.size and marks[at] }
}
