// The worst burst in each pool, which gives the tightest limits that the traffic obeyed.
import ./decisions { Decision }
import ./readings { Reading, need_at_most }
import ./rules { Rate, Rule, Weight }
import ./scopes { KeyIndex, Scope }
import ./tallies { TooHeavy }
import ./traffic { Basis, Burst, Search, Traffic, are_complete }

// Wherever the times fall, the capacity that this pool needed is from `certain.needed` through
// `possible.needed`. The two are equal if the times are exact.
pub data Peak {
  pool: Text,
  // The worst burst that was found to lie inside its span.
  certain: Burst,
  // The worst burst that the times allow.
  possible: Burst,
}

// The burst allowance that the busiest pool needed at one sustained rate.
pub data Allowance {
  rate: Rate,
  // A smaller burst was broken wherever the times fall.
  at_least: Weight,
  // The smallest burst that was obeyed wherever the times fall.
  at_most: Weight,
  // The pool that sets `at_most`, or none if nothing was admitted.
  worst: Peak?,
}

// Returns none if the pool admitted nothing.
pub fn find_peak(pool: Str, traffic: Traffic, searches: [Search]) -> Peak? {
  claim every rule: Rule {
    if are_complete(searches, rule, traffic.charges) {
      need_at_most(searches[searches.size - 1].readings, result?.possible.needed else 0)
    }
  }

  certain = try worst_burst(traffic, searches, basis => basis is not :overlapping)
  possible = try worst_burst(traffic, searches, basis => basis is :overlapping)
  Peak { pool, certain, possible }
}

// A tie goes to the earlier search, and then to the earlier reading.
fn worst_burst(traffic: Traffic, searches: [Search], is_wanted: pure fn(Basis) -> Bool) -> Burst? {
  claim every search in searches {
    if is_wanted(search.basis) { need_at_most(search.readings, result?.needed else -1) }
  }

  var worst: (Basis, Reading)? = none
  for done, search in searches {
    invariant every each in searches[..done] {
      if is_wanted(each.basis) {
        need_at_most(each.readings, if worst is some((_, best)) { best.needed } else { -1 })
      }
    }

    if not is_wanted(search.basis) { continue }
    reading = search.readings.max_by(reading => reading.needed) else continue
    if worst is some((_, best)) and best.needed >= reading.needed { continue }
    worst = (search.basis, reading)
  }

  (basis, reading) = try worst
  traffic.burst(basis, reading)
}

pub fn sort_heaviest_first(edit peaks: List<Peak>) {
  peaks.sort_by(peak => (-peak.possible.needed, -peak.certain.needed, peak.pool[..]))
}

pub fn heaviest_windows(decisions: [Decision], scope: Scope, length: Duration) -> List<Peak>
    fails TooHeavy {
  require length > 0s

  var peaks = List<Peak>()
  for pool, members in KeyIndex(decisions).pools(scope) {
    if heaviest_window(pool, Traffic(decisions, members), length) is some(peak) { peaks.push(peak) }
  }

  sort_heaviest_first(edit peaks)
  peaks
}

// The search across several windows needs a limit to beat, and none was promised here. So each
// answer becomes the next limit, until one can't be beaten.
fn heaviest_window(pool: Str, traffic: Traffic, length: Duration) -> Peak? fails TooHeavy {
  var peak = try find_peak(pool, traffic, traffic.search(Rule.per_window(0, length)))
  while peak.certain.needed < peak.possible.needed {
    decreases Int.max_value() - peak.certain.needed

    next =
      try find_peak(pool, traffic, traffic.search(Rule.per_window(peak.certain.needed, length)))
    if next.certain.needed <= peak.certain.needed { break }
    peak = next
  }

  peak
}

pub fn burst_allowances(decisions: [Decision], scope: Scope, rates: [Rate]) -> List<Allowance>
    fails TooHeavy {
  pools =
    KeyIndex(decisions).pools(scope).map((pool, members) => (pool, Traffic(decisions, members)))
  rates.map(rate => {
    var peaks = pools.filter_map(
      ((pool, traffic)) => find_peak(pool, traffic, traffic.search(:bucket(rate, 0)))
    )
    sort_heaviest_first(edit peaks)
    at_least = peaks.map(peak => peak.certain.needed).max() else 0
    Allowance {
      rate,
      at_least,
      at_most: peaks.first()?.possible.needed else 0,
      worst: peaks.first(),
    }
  })
}
