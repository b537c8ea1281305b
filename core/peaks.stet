// The worst burst in each pool, which gives the tightest limits that the traffic obeyed.
part proofs/peaks

import ./bursts {
  Basis, Burst, could_lie_in_span, could_need, is_burst_of, lies_in_span, list_burst,
  lists_admissions, must_need, shows_its_need, the_pool_breaks_too,
}
import ./decisions { Decision }
import ./meaning {
  admits_any, always_break, are_members, countable_weight, is_always_obeyed, is_tightest,
  is_too_heavy, members_of,
}
import ./readings { Reading, need_at_most }
import ./rules { Rate, Rule, Weight }
import ./scopes { KeyIndex, Scope }
import ./searches { Search, Survey, certain_searches, obeys_its_bound }
import ./spans { Span }
import ./tallies { TooHeavy }
import ./traffic { Traffic }

// Wherever the times fall, the capacity that this pool needed is from `certain.needed` through
// `possible.needed`. The two are equal if the times are exact.
pub data Peak {
  pool: Text,
  // The worst burst that was found to lie inside its span. It's empty if no admission is sure to
  // have come while the limit was in force.
  certain: Burst,
  // The worst burst that the times allow.
  possible: Burst,
}

// The burst allowance that the busiest pool needed at one sustained rate.
pub data Allowance {
  rate: Rate,
  // A smaller burst was broken wherever the times fall.
  at_least: Weight,
  // The smallest burst that was obeyed wherever the times fall.
  at_most: Weight,
  // The pool that sets `at_most`, or none if nothing was admitted.
  worst: Peak?,
}

// Returns none if the pool admitted nothing.
pub fn find_peak(traffic: Traffic, rule: ProofOnly<Rule>, survey: Survey) -> Peak? {
  proved require survey.is_of(traffic.charges, rule)
  claim measures_pool(result, traffic.name, rule, traffic.in_force, traffic.log, traffic.members)

  possible = try worst_burst(traffic, rule, survey, [:possible])
  certain = worst_burst(traffic, rule, survey, certain_searches)
    else Burst { span: possible.span, admissions: [], weight: 0, needed: 0 }
  proof obeys_its_bound(
    survey.possible, rule, traffic.in_force, traffic.charges, traffic.log, traffic.members,
    possible.needed,
  )
  peak = Peak { pool: traffic.name, certain, possible }
  proof brackets_the_need(peak, rule, traffic.in_force, traffic.log, traffic.members)
  peak
}

// A tie goes to the earlier search, and then to the earlier reading.
fn worst_burst(
  traffic: Traffic,
  rule: ProofOnly<Rule>,
  survey: Survey,
  searches: [Search],
) -> Burst? {
  proved require survey.is_of(traffic.charges, rule)
  claim (result is none) == every search in searches { survey.readings(search).is_empty() }
  claim if result is some(burst) {
    any search in searches {
      is_burst_of(burst, search.basis, rule, traffic.in_force, traffic.log, traffic.members)
    }
  }

  claim every search in searches {
    need_at_most(survey.readings(search), result?.needed else -1)
  }

  var worst: (Search, Reading)? = none
  for search in searches {
    invariant if worst is some((finder, best)) {
      searches.has(finder) and survey.readings(finder).has(best)
    }

    reading = survey.readings(search).max_by(reading => reading.needed) else continue
    if worst is some((_, best)) and best.needed >= reading.needed { continue }
    worst = (search, reading)
  }

  (search, reading) = try worst
  list_burst(traffic, search.basis, reading)
}

pub fn sort_heaviest_first(edit peaks: List<Peak>) {
  claim is_permutation(peaks, old peaks) and are_heaviest_first(peaks)

  peaks.sort_by(peak => (-peak.possible.needed, -peak.certain.needed, peak.pool[..]))
}

// The capacity that the heaviest of these peaks could have needed.
pub fn most_needed(peaks: [Peak]) -> Weight { peaks.first()?.possible.needed else 0 }

pub fn heaviest_windows(log: [Decision], scope: Scope, length: Duration) -> List<Peak>
    fails TooHeavy {
  require length > 0s
  claim if fails { is_too_heavy(log, scope, Span.all_time()) }
  claim if succeeds {
    are_peaks(result, Rule.per_window(0, length), Span.all_time(), log, scope)
  }

  spec rule = Rule.per_window(0, length)
  pools = KeyIndex(log).pools(scope)
  var peaks = List<Peak>()
  for pool, members in pools {
    invariant are_some_peaks(peaks, rule, Span.all_time(), log, scope)
      and every peak in peaks { not _rest.has(peak.pool) }
    invariant every name, _ in pools {
      _rest.has(name) or has_peak(name, peaks, log, scope, Span.all_time())
    }

    traffic = Traffic(pool, log, members, Span.all_time())
    if heaviest_window(traffic, length) is some(peak) { peaks.push(peak) }
  }

  prove every pool: Text { has_peak(pool, peaks, log, scope, Span.all_time()) }
  sort_heaviest_first(edit peaks)
  peaks
}

// The search across several windows needs a limit to beat, and none was promised here. So each
// answer becomes the next limit, until one can't be beaten.
fn heaviest_window(traffic: Traffic, length: Duration) -> Peak? fails TooHeavy {
  proved require length > 0s
  claim if fails {
    countable_weight(traffic.log, traffic.members, traffic.in_force) > Int.max_value()
  }

  claim if succeeds {
    measures_pool(
      result,
      traffic.name,
      Rule.per_window(0, length),
      traffic.in_force,
      traffic.log,
      traffic.members,
    )
  }

  var peak = try measure(traffic, Rule.per_window(0, length))
  while peak.certain.needed < peak.possible.needed {
    decreases Int.max_value() - peak.certain.needed

    next = try measure(traffic, Rule.per_window(peak.certain.needed, length))
    if next.certain.needed <= peak.certain.needed { break }
    peak = next
  }

  peak
}

fn measure(traffic: Traffic, rule: Rule) -> Peak? fails TooHeavy {
  claim fails
    == (countable_weight(traffic.log, traffic.members, traffic.in_force) > Int.max_value())
  claim if succeeds {
    measures_pool(
      result,
      traffic.name,
      rule.with_capacity(0),
      traffic.in_force,
      traffic.log,
      traffic.members,
    )
  }

  prove every capacity: Weight {
    identical(rule.with_capacity(0).with_capacity(capacity), rule.with_capacity(capacity))
  }

  find_peak(traffic, proof_only(rule), Survey(traffic, rule))
}

pub fn burst_allowances(log: [Decision], scope: Scope, rates: [Rate]) -> List<Allowance>
    fails TooHeavy {
  claim if fails { is_too_heavy(log, scope, Span.all_time()) }
  claim if succeeds { result.map(allowance => allowance.rate) == rates }
  claim if succeeds {
    every allowance in result { is_allowance(allowance, log, scope) }
  }

  pools = KeyIndex(log).pools(scope)
  var traffics = Map<Text, Traffic>()
  for pool, members in pools {
    invariant every name, traffic in traffics {
      traffic.name == name
        and traffic.log == log
        and traffic.in_force == Span.all_time()
        and traffic.members == members_of(log, scope, name)
    }

    invariant every name, _ in pools { _rest.has(name) or traffics.has(name) }

    traffics[pool] = Traffic(pool, log, members, Span.all_time())
  }

  var allowances = List<Allowance>()
  for done, rate in rates {
    invariant allowances.size == done and every at, allowance in allowances {
      allowance.rate == rates[at] and is_allowance(allowance, log, scope)
    }

    var peaks = List<Peak>()
    for pool, traffic in traffics {
      invariant are_some_peaks(peaks, :bucket(rate, 0), Span.all_time(), log, scope)
        and every peak in peaks { not _rest.has(peak.pool) }
      invariant every name, _ in traffics {
        _rest.has(name) or has_peak(name, peaks, log, scope, Span.all_time())
      }

      if measure(traffic, :bucket(rate, 0)) is some(peak) { peaks.push(peak) }
    }

    prove every pool: Text { has_peak(pool, peaks, log, scope, Span.all_time()) }
    sort_heaviest_first(edit peaks)
    prove are_peaks(peaks, :bucket(rate, 0), Span.all_time(), log, scope)
    proof first_is_tightest(peaks, :bucket(rate, 0), Span.all_time(), log, scope)
    allowance = allowance_of(rate, peaks)
    prove is_allowance(allowance, log, scope)
    allowances.push(allowance)
  }

  allowances
}

fn allowance_of(rate: Rate, peaks: [Peak]) -> Allowance {
  at_least = peaks.map(peak => peak.certain.needed).max() else 0
  Allowance { rate, at_least, at_most: most_needed(peaks), worst: peaks.first() }
}

// There's one peak for each pool that admitted anything, heaviest first.
pub spec fn are_peaks(
  peaks: [Peak],
  rule: Rule,
  in_force: Span,
  log: [Decision],
  scope: Scope,
) -> Bool {
  opaque
  are_some_peaks(peaks, rule, in_force, log, scope)
    and are_heaviest_first(peaks)
    and every pool: Text { has_peak(pool, peaks, log, scope, in_force) }
}

pub spec fn are_some_peaks(
  peaks: [Peak],
  rule: Rule,
  in_force: Span,
  log: [Decision],
  scope: Scope,
) -> Bool {
  peaks.all_distinct(peak => peak.pool) and every peak in peaks {
    members = members_of(log, scope, peak.pool)
    admits_any(log, members, in_force) and is_peak_of(peak, rule, in_force, log, members)
  }
}

pub spec fn has_peak(
  pool: Str,
  peaks: [Peak],
  log: [Decision],
  scope: Scope,
  in_force: Span,
) -> Bool {
  if admits_any(log, members_of(log, scope, pool), in_force) {
    any peak in peaks { peak.pool == pool }
  }
}

pub spec fn is_allowance(allowance: Allowance, log: [Decision], scope: Scope) -> Bool {
  opaque
  rule: Rule = :bucket(allowance.rate, 0)
  is_tightest(allowance.at_most, rule, Span.all_time(), log, scope)
    and (every burst: Weight {
      if burst < allowance.at_least {
        any pool: Text {
          always_break(
            rule.with_capacity(burst),
            Span.all_time(),
            log,
            members_of(log, scope, pool),
          )
        }
      }
    })
    and if allowance.worst is some(peak) {
      peak.possible.needed == allowance.at_most
        and is_peak_of(peak, rule, Span.all_time(), log, members_of(log, scope, peak.pool))
    } else {
      every pool: Text {
        not admits_any(log, members_of(log, scope, pool), Span.all_time())
      }
    }
}

// The capacity that these members need is from `certain.needed` through `possible.needed`, and no
// less than that is sure to do. Each burst lists some of their admissions that need that much.
pub spec fn is_peak_of(
  peak: Peak,
  rule: Rule,
  in_force: Span,
  log: [Decision],
  members: [Size],
) -> Bool {
  opaque
  lists_admissions(peak.certain, log, members)
    and lists_admissions(peak.possible, log, members)
    and lies_in_span(peak.certain, log, in_force)
    and could_lie_in_span(peak.possible, log, in_force)
    and must_need(peak.certain, rule, in_force, log)
    and could_need(peak.possible, rule, in_force, log)
    and every capacity: Weight {
      is_always_obeyed(rule.with_capacity(capacity), in_force, log, members)
          == (capacity >= peak.possible.needed)
        and if capacity < peak.certain.needed {
          always_break(rule.with_capacity(capacity), in_force, log, members)
        }
    }
}

pub spec fn measures_pool(
  found: Peak?,
  pool: Str,
  rule: Rule,
  in_force: Span,
  log: [Decision],
  members: [Size],
) -> Bool {
  (found is not none) == admits_any(log, members, in_force)
    and if found is some(peak) {
      peak.pool == pool and is_peak_of(peak, rule, in_force, log, members)
    }
}

spec fn are_heaviest_first(peaks: [Peak]) -> Bool {
  every j in 0..peaks.size {
    every i in 0..j { peaks[i].possible.needed >= peaks[j].possible.needed }
  }
}
