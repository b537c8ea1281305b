// The worst burst in each pool, which gives the tightest limits that the traffic obeyed.
part proofs/peaks

import ./bursts {
  Basis, Burst, could_lie_in_span, could_need, is_burst_of, lies_in_span, list_burst,
  lists_admissions, must_need, shows_its_need, the_pool_breaks_too,
}
import ./decisions { Decision }
import ./meaning {
  Pool, Pools, admits_any, always_break, are_members, countable_weight, is_always_obeyed,
  is_tightest, is_too_heavy, members_of, pools_in,
}
import ./pool_indexes { members_by_pool }
import ./readings { Reading, need_at_most }
import ./rules { Rate, Rule, Weight }
import ./scopes { Scope }
import ./searches { Search, Survey, certain_searches, obeys_its_bound }
import ./spans { Span }
import ./tallies { TooHeavy }
import ./traffic { Traffic }

// Wherever the times fall, the capacity that this pool needed is from `certain.needed` through
// `possible.needed`. The two are equal if the times are exact.
pub data Peak {
  pool: Text,
  // The worst burst that was found to lie inside its span. It's empty if no admission is sure to
  // have come while the limit was in force.
  certain: Burst,
  // The worst burst that the times allow.
  possible: Burst,
}

// The burst allowance that the busiest pool needed at one sustained rate.
pub data Allowance {
  rate: Rate,
  // A smaller burst was broken wherever the times fall.
  at_least: Weight,
  // The smallest burst that was obeyed wherever the times fall.
  at_most: Weight,
  // The pool that sets `at_most`, or none if nothing was admitted.
  worst: Peak?,
}

// Returns none if the pool admitted nothing.
pub fn find_peak(traffic: Traffic, rule: ProofOnly<Rule>, survey: Survey) -> Peak? {
  proved require survey.is_of(traffic.charges, rule)
  claim measures_pool(result, traffic.pool(), rule)

  possible = try worst_burst(traffic, rule, survey, [:possible])
  certain = worst_burst(traffic, rule, survey, certain_searches)
    else Burst { span: possible.span, admissions: [], weight: 0, needed: 0 }
  proof obeys_its_bound(survey.possible, traffic.charges, traffic.pool(), rule, possible.needed)
  peak = Peak { pool: traffic.name, certain, possible }
  proof brackets_the_need(peak, traffic.pool(), rule)
  peak
}

// A tie goes to the earlier search, and then to the earlier reading.
fn worst_burst(
  traffic: Traffic,
  rule: ProofOnly<Rule>,
  survey: Survey,
  searches: [Search],
) -> Burst? {
  proved require survey.is_of(traffic.charges, rule)
  claim (result is none) == every search in searches { survey.readings(search).is_empty() }
  claim if result is some(burst) {
    any search in searches { is_burst_of(burst, search.basis, traffic.pool(), rule) }
  }

  claim every search in searches {
    need_at_most(survey.readings(search), result?.needed else -1)
  }

  var worst: (Search, Reading)? = none
  for search in searches {
    invariant if worst is some((finder, best)) {
      searches.has(finder) and survey.readings(finder).has(best)
    }

    reading = survey.readings(search).max_by(reading => reading.needed) else continue
    if worst is some((_, best)) and best.needed >= reading.needed { continue }
    worst = (search, reading)
  }

  (search, reading) = try worst
  list_burst(traffic, search.basis, reading)
}

pub fn sort_heaviest_first(edit peaks: List<Peak>) {
  claim is_permutation(peaks, old peaks) and are_heaviest_first(peaks)

  peaks.sort_by(peak => (-peak.possible.needed, -peak.certain.needed, peak.pool[..]))
}

// The capacity that the heaviest of these peaks could have needed.
pub fn most_needed(peaks: [Peak]) -> Weight { peaks.first()?.possible.needed else 0 }

pub fn heaviest_windows(log: [Decision], scope: Scope, length: Duration) -> List<Peak>
    fails TooHeavy {
  spec pools = pools_in(log, scope)

  require length > 0s
  claim if fails { is_too_heavy(pools) }
  claim if succeeds { are_peaks(result, pools, Rule.per_window(0, length)) }

  spec rule = Rule.per_window(0, length)
  by_pool = members_by_pool(log, scope)
  var peaks = List<Peak>()
  for name, members in by_pool {
    invariant are_some_peaks(peaks, pools, rule)
      and every peak in peaks { not _rest.has(peak.pool) }
    invariant every each, _ in by_pool { _rest.has(each) or has_peak(peaks, pools.named(each)) }

    traffic = Traffic(name, log, members, Span.all_time())
    if heaviest_window(traffic, length) is some(peak) { peaks.push(peak) }
  }

  prove every name: Text { has_peak(peaks, pools.named(name)) }
  sort_heaviest_first(edit peaks)
  peaks
}

// The search across several windows needs a limit to beat, and none was promised here. So each
// answer becomes the next limit, until one can't be beaten.
fn heaviest_window(traffic: Traffic, length: Duration) -> Peak? fails TooHeavy {
  proved require length > 0s
  claim if fails { countable_weight(traffic.pool()) > Int.max_value() }
  claim if succeeds {
    measures_pool(result, traffic.pool(), Rule.per_window(0, length))
  }

  var peak = try measure(traffic, Rule.per_window(0, length))
  while peak.certain.needed < peak.possible.needed {
    decreases Int.max_value() - peak.certain.needed

    next = try measure(traffic, Rule.per_window(peak.certain.needed, length))
    if next.certain.needed <= peak.certain.needed { break }
    peak = next
  }

  peak
}

fn measure(traffic: Traffic, rule: Rule) -> Peak? fails TooHeavy {
  claim fails == (countable_weight(traffic.pool()) > Int.max_value())
  claim if succeeds { measures_pool(result, traffic.pool(), rule.with_capacity(0)) }

  prove every capacity: Weight {
    identical(rule.with_capacity(0).with_capacity(capacity), rule.with_capacity(capacity))
  }

  find_peak(traffic, proof_only(rule), Survey(traffic, rule))
}

pub fn burst_allowances(log: [Decision], scope: Scope, rates: [Rate]) -> List<Allowance>
    fails TooHeavy {
  spec pools = pools_in(log, scope)

  claim if fails { is_too_heavy(pools) }
  claim if succeeds { result.map(allowance => allowance.rate) == rates }
  claim if succeeds {
    every allowance in result { is_allowance(allowance, log, scope) }
  }

  by_pool = members_by_pool(log, scope)
  var traffics = Map<Text, Traffic>()
  for name, members in by_pool {
    invariant every each, traffic in traffics {
      traffic.name == each
        and traffic.log == log
        and traffic.in_force == Span.all_time()
        and traffic.members == members_of(log, scope, each)
    }

    invariant every each, _ in by_pool { _rest.has(each) or traffics.has(each) }

    traffics[name] = Traffic(name, log, members, Span.all_time())
  }

  var allowances = List<Allowance>()
  for done, rate in rates {
    invariant allowances.size == done and every at, allowance in allowances {
      allowance.rate == rates[at] and is_allowance(allowance, log, scope)
    }

    var peaks = List<Peak>()
    for name, traffic in traffics {
      invariant are_some_peaks(peaks, pools, :bucket(rate, 0))
        and every peak in peaks { not _rest.has(peak.pool) }
      invariant every each, _ in traffics { _rest.has(each) or has_peak(peaks, pools.named(each)) }

      if measure(traffic, :bucket(rate, 0)) is some(peak) { peaks.push(peak) }
    }

    prove every name: Text { has_peak(peaks, pools.named(name)) }
    sort_heaviest_first(edit peaks)
    prove are_peaks(peaks, pools, :bucket(rate, 0))
    proof first_is_tightest(peaks, pools, :bucket(rate, 0))
    allowance = allowance_of(rate, peaks)
    prove is_allowance(allowance, log, scope)
    allowances.push(allowance)
  }

  allowances
}

fn allowance_of(rate: Rate, peaks: [Peak]) -> Allowance {
  at_least = peaks.map(peak => peak.certain.needed).max() else 0
  Allowance { rate, at_least, at_most: most_needed(peaks), worst: peaks.first() }
}

// There's one peak for each pool that admitted anything, heaviest first.
pub spec fn are_peaks(peaks: [Peak], pools: Pools, rule: Rule) -> Bool {
  opaque
  are_some_peaks(peaks, pools, rule)
    and are_heaviest_first(peaks)
    and every name: Text { has_peak(peaks, pools.named(name)) }
}

pub spec fn are_some_peaks(peaks: [Peak], pools: Pools, rule: Rule) -> Bool {
  peaks.all_distinct(peak => peak.pool) and every peak in peaks {
    pool = pools.named(peak.pool)
    admits_any(pool) and is_peak_of(peak, pool, rule)
  }
}

pub spec fn has_peak(peaks: [Peak], pool: Pool) -> Bool {
  if admits_any(pool) {
    any peak in peaks { peak.pool == pool.name }
  }
}

pub spec fn is_allowance(allowance: Allowance, log: [Decision], scope: Scope) -> Bool {
  opaque
  pools = pools_in(log, scope)
  rule: Rule = :bucket(allowance.rate, 0)
  is_tightest(allowance.at_most, pools, rule)
    and (every burst: Weight {
      if burst < allowance.at_least {
        any name: Text { always_break(pools.named(name), rule.with_capacity(burst)) }
      }
    })
    and if allowance.worst is some(peak) {
      peak.possible.needed == allowance.at_most and is_peak_of(peak, pools.named(peak.pool), rule)
    } else {
      every name: Text { not admits_any(pools.named(name)) }
    }
}

// The capacity that the pool needs is from `certain.needed` through `possible.needed`, and no
// less than that is sure to do. Each burst lists some of its admissions that need that much.
pub spec fn is_peak_of(peak: Peak, pool: Pool, rule: Rule) -> Bool {
  opaque
  lists_admissions(peak.certain, pool)
    and lists_admissions(peak.possible, pool)
    and lies_in_span(peak.certain, pool)
    and could_lie_in_span(peak.possible, pool)
    and must_need(peak.certain, pool, rule)
    and could_need(peak.possible, pool, rule)
    and every capacity: Weight {
      is_always_obeyed(pool, rule.with_capacity(capacity)) == (capacity >= peak.possible.needed)
        and if capacity < peak.certain.needed { always_break(pool, rule.with_capacity(capacity)) }
    }
}

pub spec fn measures_pool(found: Peak?, pool: Pool, rule: Rule) -> Bool {
  (found is not none) == admits_any(pool)
    and if found is some(peak) { peak.pool == pool.name and is_peak_of(peak, pool, rule) }
}

spec fn are_heaviest_first(peaks: [Peak]) -> Bool {
  every j in 0..peaks.size {
    every i in 0..j { peaks[i].possible.needed >= peaks[j].possible.needed }
  }
}
