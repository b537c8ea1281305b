// The searches for heavy periods in a pool's traffic.
part proofs/searches

import ./bursts { Basis, counts }
import ./certain
import ./decisions { Decision }
import ./gauges { Gauge, last_reading_is_enough }
import ./ledgers { Entry, is_ledger, last_entry_is_enough }
import ./meaning {
  admitted_weight, countable_weight, is_always_obeyed, is_kept_during, is_placement, permits,
}
import ./readings {
  Charge, Reading, are_in_order, counts_inside, is_enough_during, is_one_period, need_at_most,
  overlapping_weight, sure_charges, total_weight,
}
import ./rules { Rule, Weight }
import ./spans { Span, last_micros }
import ./tallies { TooHeavy }
import ./traffic { Traffic, charges_cover }

pub data Search { basis: Basis, readings: List<Reading> }

// Runs every search that applies to the rule. Those with the plainest evidence come first.
pub fn run_searches(traffic: Traffic, rule: Rule) -> List<Search> fails TooHeavy {
  claim fails
    == (countable_weight(traffic.log, traffic.members, traffic.in_force) > Int.max_value())
  claim if succeeds {
    are_complete(result, rule, traffic.charges) and are_exact(result, rule, traffic.charges)
  }

  if traffic.charges.all(charge => charge.is_sure) {
    return search_with(traffic, rule, traffic.charges)
  }

  search_with(traffic, rule, traffic.charges.filter(charge => charge.is_sure))
}

// Only the last search counts the charges that aren't sure.
fn search_with(traffic: Traffic, rule: Rule, sure: [Charge]) -> List<Search> fails TooHeavy {
  proved require sure == sure_charges(traffic.charges)
  claim fails
    == (countable_weight(traffic.log, traffic.members, traffic.in_force) > Int.max_value())
  claim if succeeds {
    are_complete(result, rule, traffic.charges) and are_exact(result, rule, traffic.charges)
  }

  // The gauge or the ledger comes first, since it checks the total weight.
  match rule {
    :window(rate) => {
      possible = search_gauge(traffic, rule)
      windows = Search { basis: :inside, readings: certain.single_windows(rate, sure) }
      [windows, search_alone(sure), search_sustained(rule, sure), possible]
    }
    :bucket(_, _) => {
      possible = search_gauge(traffic, rule)
      [search_sustained(rule, sure), search_alone(sure), possible]
    }
    :quota(quota, resets) => {
      var entries = ledgers.ledger(resets, sure)
      periods = search_periods(rule, proof_only(sure), entries)
      runs = Search { basis: :inside, readings: ledgers.runs(quota, resets, sure, entries) }
      if sure.size < traffic.charges.size { entries = ledgers.ledger(resets, traffic.charges) }
      [periods, search_alone(sure), runs, search_ledger(traffic, rule, entries)]
    }
  }
}

fn search_periods(rule: Rule, sure: ProofOnly<List<Charge>>, entries: [Entry]) -> Search {
  proved require rule is :quota(_, resets) and is_ledger(entries, resets, sure)
  claim result.basis is :inside
    and every reading in result.readings { counts_inside(reading, rule, sure) }

  readings = entries.map(entry => Reading(rule, entry.period.span, entry.inside))
  Search { basis: :inside, readings }
}

fn search_ledger(traffic: Traffic, rule: Rule, entries: [Entry]) -> Search {
  proved require rule is :quota(_, resets) and is_ledger(entries, resets, traffic.charges)
  claim bounds_the_traffic(result, rule, traffic.charges)
    and is_exact(result, rule, traffic.charges)

  readings = entries.map(entry => Reading(rule, entry.period.span, entry.overlapping))
  prove every entry in entries { is_one_period(entry.period.span, rule) }
  prove every at, entry in entries { readings[at].needed == entry.overlapping }
  prove bound_every_period(readings, rule, traffic.charges) by {
    prove every capacity: Weight {
      every from: Int {
        every to: Int {
          if is_enough_during(capacity, readings, traffic.charges, from, to) and from <= to {
            permits(
              rule.with_capacity(capacity),
              overlapping_weight(traffic.charges, from, to),
              from,
              to,
            )
          }
        }
      }
    } by {
      if rule is :quota(_, resets) {
        last_entry_is_enough(entries, readings, resets, traffic.charges, capacity, from, to)
      }
    }
  }

  Search { basis: :overlapping, readings }
}

fn search_gauge(traffic: Traffic, rule: Rule) -> Search fails TooHeavy {
  claim fails
    == (countable_weight(traffic.log, traffic.members, traffic.in_force) > Int.max_value())
  claim if succeeds {
    bounds_the_traffic(result, rule, traffic.charges) and is_exact(result, rule, traffic.charges)
  }

  gauge = Gauge(rule, traffic.charges)
  possible = Search { basis: :overlapping, readings: gauge.readings() }
  prove bound_every_period(possible.readings, rule, traffic.charges) by {
    prove every capacity: Weight {
      every from: Int {
        every to: Int {
          if is_enough_during(capacity, possible.readings, traffic.charges, from, to)
              and from <= to < Int.max_value() {
            permits(
              rule.with_capacity(capacity),
              overlapping_weight(traffic.charges, from, to),
              from,
              to,
            )
          }
        }
      }
    } by {
      last_reading_is_enough(gauge, possible.readings, traffic.charges, capacity, from, to)
    }
  }

  possible
}

fn search_alone(sure: [Charge]) -> Search {
  Search { basis: :alone, readings: certain.single_charges(sure) }
}

fn search_sustained(rule: Rule, sure: [Charge]) -> Search {
  proved require are_in_order(sure) and total_weight(sure) <= Int.max_value()

  Search { basis: :inside, readings: certain.sustained(rule, sure) }
}

// Each reading counts what its search's basis says, and only the last search is of what's possible.
pub spec fn are_exact(searches: [Search], rule: Rule, charges: [Charge]) -> Bool {
  every at, search in searches {
    (search.basis is :overlapping) == (at == searches.size - 1) and is_exact(search, rule, charges)
  }
}

spec fn is_exact(search: Search, rule: Rule, charges: [Charge]) -> Bool {
  every reading in search.readings { counts(reading, search.basis, rule, charges) }
}

// A capacity is enough for a period if it's enough for each of these readings that bears on it.
pub spec fn bound_every_period(readings: [Reading], rule: Rule, charges: [Charge]) -> Bool {
  opaque
  every capacity: Weight {
    every from: Int {
      every to: Int {
        if is_enough_during(capacity, readings, charges, from, to)
            and from <= to < Int.max_value() {
          permits(rule.with_capacity(capacity), overlapping_weight(charges, from, to), from, to)
        }
      }
    }
  }
}

// The second search has a reading for each sure charge, and the last bounds the traffic.
pub spec fn are_complete(searches: [Search], rule: Rule, charges: [Charge]) -> Bool {
  searches.size == (if rule is :bucket(_, _) { 3 } else { 4 })
    and searches[1].basis is :alone
    and searches[1].readings.size == sure_charges(charges).size
    and bounds_the_traffic(searches[searches.size - 1], rule, charges)
}

// The search is of what's possible, it bounds every period, and it has readings if there are
// charges.
spec fn bounds_the_traffic(search: Search, rule: Rule, charges: [Charge]) -> Bool {
  search.basis is :overlapping
    and bound_every_period(search.readings, rule, charges)
    and search.readings.is_empty() == charges.is_empty()
}
