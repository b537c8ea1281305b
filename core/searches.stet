// The searches for heavy periods in a pool's traffic.
part proofs/searches

import ./bursts { Basis, counts }
import ./certain
import ./gauges { Gauge, last_reading_is_enough }
import ./ledgers { Entry, is_ledger, last_entry_is_enough }
import ./loads { Load }
import ./meaning { Pool, admitted_weight, is_always_obeyed, is_kept_during, is_placement, permits }
import ./readings {
  Charge, Reading, are_in_order, counts_inside, counts_overlapping, is_enough_during, is_one_period,
  need_at_most, overlapping_weight, sure_charges, total_weight,
}
import ./rules { Rule, Weight }
import ./spans { last_micros }
import ./tallies { TooHeavy }
import ./traffic { Traffic, charges_cover }

pub table Search  | basis: Basis {
  // Admissions that must share a window or one of a quota's periods, or must outrun a bucket.
  one_period      | :inside
  // Each admission by itself.
  one_admission   | :alone
  // Admissions that must fall in a run of windows or periods. A bucket has no such readings.
  several_periods | :inside
  // Admissions that could share a period. Only this counts the charges that aren't sure.
  possible        | :overlapping
}

// These find what holds wherever the times fall. Those with the plainest evidence come first.
pub const certain_searches = [Search.one_period, Search.one_admission, Search.several_periods]

// The readings from each search.
pub data Survey {
  one_period: List<Reading>,
  one_admission: List<Reading>,
  several_periods: List<Reading>,
  possible: List<Reading>,
}

pub fn Survey.readings(self, search: Search) -> [Reading] {
  match search {
    :one_period => @one_period
    :one_admission => @one_admission
    :several_periods => @several_periods
    :possible => @possible
  }
}

// Runs every search that applies to the rule.
pub fn Survey.new(traffic: Traffic, rule: Rule) -> Survey fails TooHeavy {
  claim fails == (total_weight(traffic.charges) > Int.max_value())
  claim if succeeds { result.is_of(traffic.charges, rule) }

  charges = traffic.charges
  if charges.all(charge => charge.is_sure) { return run_searches(rule, charges, charges) }
  run_searches(rule, charges, charges.filter(charge => charge.is_sure))
}

fn run_searches(rule: Rule, charges: [Charge], sure: [Charge]) -> Survey fails TooHeavy {
  proved require are_in_order(charges) and sure == sure_charges(charges)
  claim fails == (total_weight(charges) > Int.max_value())
  claim if succeeds { result.is_of(charges, rule) }

  // The gauge or the ledger comes first, since it checks the total weight.
  match rule {
    :window(rate) => Survey {
      possible: search_gauge(rule, charges),
      one_period: certain.single_windows(rate, sure),
      one_admission: certain.single_charges(sure),
      several_periods: certain.sustained(rule, sure),
    }
    :bucket(_, _) => Survey {
      possible: search_gauge(rule, charges),
      one_period: certain.sustained(rule, sure),
      one_admission: certain.single_charges(sure),
      several_periods: [],
    }
    :quota(quota, resets) => {
      var entries = ledgers.ledger(resets, sure)
      one_period = search_periods(rule, proof_only(sure), entries)
      several_periods = ledgers.runs(quota, resets, sure, entries)
      if sure.size < charges.size { entries = ledgers.ledger(resets, charges) }
      Survey {
        one_period,
        one_admission: certain.single_charges(sure),
        several_periods,
        possible: search_ledger(rule, proof_only(charges), entries),
      }
    }
  }
}

fn search_periods(rule: Rule, sure: ProofOnly<List<Charge>>, entries: [Entry]) -> List<Reading> {
  proved require rule is :quota(_, resets) and is_ledger(entries, resets, sure)
  claim every reading in result { counts_inside(reading, rule, sure) }

  entries.map(entry => Reading(rule, entry.period.span, entry.inside))
}

fn search_ledger(rule: Rule, charges: ProofOnly<List<Charge>>, entries: [Entry]) -> List<Reading> {
  proved require rule is :quota(_, resets) and is_ledger(entries, resets, charges)
  claim bound_the_traffic(result, rule, charges)
  claim every reading in result { counts_overlapping(reading, rule, charges) }

  readings = entries.map(entry => Reading(rule, entry.period.span, entry.overlapping))
  prove every entry in entries { is_one_period(entry.period.span, rule) }
  prove every at, entry in entries { readings[at].needed == entry.overlapping }
  prove bound_every_period(readings, rule, charges) by {
    prove every capacity: Weight {
      every from: Int {
        every to: Int {
          if is_enough_during(capacity, readings, charges, from, to) and from <= to {
            permits(rule.with_capacity(capacity), overlapping_weight(charges, from, to), from, to)
          }
        }
      }
    } by {
      if rule is :quota(_, resets) {
        last_entry_is_enough(entries, readings, resets, charges, capacity, from, to)
      }
    }
  }

  readings
}

fn search_gauge(rule: Rule, charges: [Charge]) -> List<Reading> fails TooHeavy {
  claim fails == (total_weight(charges) > Int.max_value())
  claim if succeeds { bound_the_traffic(result, rule, charges) }
  claim if succeeds {
    every reading in result { counts_overlapping(reading, rule, charges) }
  }

  gauge = Gauge(rule, Load(charges))
  readings = gauge.readings()
  prove bound_every_period(readings, rule, charges) by {
    prove every capacity: Weight {
      every from: Int {
        every to: Int {
          if is_enough_during(capacity, readings, charges, from, to)
              and from <= to < Int.max_value() {
            permits(rule.with_capacity(capacity), overlapping_weight(charges, from, to), from, to)
          }
        }
      }
    } by {
      last_reading_is_enough(gauge, readings, charges, capacity, from, to)
    }
  }

  readings
}

// Each reading counts what its search's basis says, each sure charge has a reading to itself, and
// the possible readings bound the traffic.
pub spec fn Survey.is_of(self, charges: [Charge], rule: Rule) -> Bool {
  (every search: Search {
    every reading in @readings(search) { counts(reading, search.basis, rule, charges) }
  })
    and @one_admission.size == sure_charges(charges).size
    and bound_the_traffic(@possible, rule, charges)
}

// The readings bound every period, and there are some if there are charges.
spec fn bound_the_traffic(readings: [Reading], rule: Rule, charges: [Charge]) -> Bool {
  bound_every_period(readings, rule, charges) and readings.is_empty() == charges.is_empty()
}

// A capacity is enough for a period if it's enough for each of these readings that bears on it.
pub spec fn bound_every_period(readings: [Reading], rule: Rule, charges: [Charge]) -> Bool {
  opaque
  every capacity: Weight {
    every from: Int {
      every to: Int {
        if is_enough_during(capacity, readings, charges, from, to)
            and from <= to < Int.max_value() {
          permits(rule.with_capacity(capacity), overlapping_weight(charges, from, to), from, to)
        }
      }
    }
  }
}
