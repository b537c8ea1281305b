// The admissions in one pool, and the searches among them.
part proofs/traffic

import ./bursts { Basis, counts }
import ./certain
import ./decisions { Decision }
import ./gauges { Gauge, last_reading_is_enough }
import ./ledgers { Entry, is_ledger, last_entry_is_enough }
import ./meaning {
  admits_any, admitted_weight, are_members, countable_weight, is_always_obeyed, is_countable,
  is_during, is_kept_during, is_placement, permits, possible_weight, sure_weight,
}
import ./readings {
  Charge, Reading, are_in_order, counts_inside, inside_weight, is_enough_during, is_one_period,
  need_at_most, overlapping_weight, sure_charges, total_weight,
}
import ./rules { Rule, Weight }
import ./spans { Span, last_micros }
import ./tallies { TooHeavy }

pub data Search { basis: Basis, readings: List<Reading> }

// The lists are parallel, and in order of the charges' starts.
pub type Traffic {
  pub readonly log: ProofOnly<List<Decision>>,
  pub readonly members: ProofOnly<List<Size>>,
  pub readonly in_force: ProofOnly<Span>,
  pub readonly positions: List<Size>,
  pub readonly charges: List<Charge>,
  pub readonly reaches: List<Moment>,
}
  claim @log.size <= Size.max_items() and @members.size <= Size.max_items()
  claim are_members(@members, @log)
  claim are_charges(@charges, @positions, @log, @in_force) and are_in_order(@charges)
  claim @positions.all_distinct(at => at) and every at in @positions { @members.has(at) }
  claim charges_cover(@charges, @log, @members, @in_force)
    and weigh_the_same(@charges, @log, @members, @in_force)
  claim total_weight(@charges) == countable_weight(@log, @members, @in_force)
  claim have_the_times(@charges, @log, @members, @in_force)
  claim @charges.is_empty() == not admits_any(@log, @members, @in_force)
  claim @reaches.size == @charges.size and are_reaches(@reaches, @charges)

// Collects the admissions among a pool's members that could have come while a limit was in force.
pub fn Traffic.new(decisions: [Decision], members: [Size], in_force: Span) -> Traffic {
  proved require are_members(members, decisions)
  claim result.log == decisions and result.members == members and result.in_force == in_force

  var positions = members.filter(at => {
    decisions[at].outcome is :admitted and in_force.overlaps(decisions[at].time)
  })

  positions.sort_by_int(at => decisions[at].time.from.micros())
  charges = positions.map(at => charge_for(decisions[at], in_force))

  prove charges_cover(charges, decisions, members, in_force) by {
    prove every times: List<Int> {
      every from: Int {
        every to: Int {
          if is_placement(decisions, times) {
            admitted_weight(decisions, members, in_force, times, from, to)
              <= overlapping_weight(charges, from, to)
          }
        }
      }
    } by {
      placed_within(charges, decisions, positions, in_force, times, from, to)
    }
  }

  prove weigh_the_same(charges, decisions, members, in_force) by {
    prove every from: Int {
      every to: Int {
        (if in_force == Span.all_time() {
          inside_weight(charges, from, to) == sure_weight(decisions, members, from, to)
        })
          and overlapping_weight(charges, from, to)
            == possible_weight(decisions, members, in_force, from, to)
      }
    } by {
      weighed_as_logged(charges, decisions, positions, in_force, from, to)
    }
  }

  prove every at in members {
    if is_countable(decisions, at, in_force) { positions.has(at) }
  }

  prove every i, at in positions {
    charges[i].time == decisions[at].time.cut_to(in_force) and charges.has(charges[i])
  }

  prove have_the_times(charges, decisions, members, in_force)

  var reaches = List<Moment>()
  for done, charge in charges {
    invariant reaches.size == done and are_reaches(reaches, charges)

    reaches.push(max(charge.time.to, reaches.last() else charge.time.to))
  }

  Traffic {
    log: proof_only(decisions),
    members: proof_only(members),
    in_force: proof_only(in_force),
    positions,
    charges,
    reaches,
  }
}

fn charge_for(admission: Decision, in_force: Span) -> Charge {
  require in_force.overlaps(admission.time)

  Charge {
    time: admission.time.cut_to(in_force),
    weight: admission.weight,
    is_sure: in_force.contains(admission.time),
  }
}

// Runs every search that applies to the rule. Those with the plainest evidence come first.
pub fn Traffic.search(self, rule: Rule) -> List<Search> fails TooHeavy {
  claim fails == (countable_weight(@log, @members, @in_force) > Int.max_value())
  claim if succeeds {
    are_complete(result, rule, @charges) and are_exact(result, rule, @charges)
  }

  if @charges.all(charge => charge.is_sure) { return @search_with(rule, @charges) }
  @search_with(rule, @charges.filter(charge => charge.is_sure))
}

// Only the last search counts the charges that aren't sure.
fn Traffic.search_with(self, rule: Rule, sure: [Charge]) -> List<Search> fails TooHeavy {
  proved require sure == sure_charges(@charges)
  claim fails == (countable_weight(@log, @members, @in_force) > Int.max_value())
  claim if succeeds {
    are_complete(result, rule, @charges) and are_exact(result, rule, @charges)
  }

  // The gauge or the ledger comes first, since it checks the total weight.
  match rule {
    :window(rate) => {
      possible = @search_gauge(rule)
      windows = Search { basis: :inside, readings: certain.single_windows(rate, sure) }
      [windows, search_alone(sure), search_sustained(rule, sure), possible]
    }
    :bucket(_, _) => {
      possible = @search_gauge(rule)
      [search_sustained(rule, sure), search_alone(sure), possible]
    }
    :quota(quota, resets) => {
      var entries = ledgers.ledger(resets, sure)
      periods = search_periods(rule, proof_only(sure), entries)
      runs = Search { basis: :inside, readings: ledgers.runs(quota, resets, sure, entries) }
      if sure.size < @charges.size { entries = ledgers.ledger(resets, @charges) }
      [periods, search_alone(sure), runs, @search_ledger(rule, entries)]
    }
  }
}

fn search_periods(rule: Rule, sure: ProofOnly<List<Charge>>, entries: [Entry]) -> Search {
  proved require rule is :quota(_, resets) and is_ledger(entries, resets, sure)
  claim result.basis is :inside
    and every reading in result.readings { counts_inside(reading, rule, sure) }

  readings = entries.map(entry => Reading(rule, entry.period.span, entry.inside))
  Search { basis: :inside, readings }
}

fn Traffic.search_ledger(self, rule: Rule, entries: [Entry]) -> Search {
  proved require rule is :quota(_, resets) and is_ledger(entries, resets, @charges)
  claim bounds_the_traffic(result, rule, @charges) and is_exact(result, rule, @charges)

  readings = entries.map(entry => Reading(rule, entry.period.span, entry.overlapping))
  prove every entry in entries { is_one_period(entry.period.span, rule) }
  prove every at, entry in entries { readings[at].needed == entry.overlapping }
  prove bound_every_period(readings, rule, @charges) by {
    prove every capacity: Weight {
      every from: Int {
        every to: Int {
          if is_enough_during(capacity, readings, @charges, from, to) and from <= to {
            permits(rule.with_capacity(capacity), overlapping_weight(@charges, from, to), from, to)
          }
        }
      }
    } by {
      if rule is :quota(_, resets) {
        last_entry_is_enough(entries, readings, resets, @charges, capacity, from, to)
      }
    }
  }

  Search { basis: :overlapping, readings }
}

fn Traffic.search_gauge(self, rule: Rule) -> Search fails TooHeavy {
  claim fails == (countable_weight(@log, @members, @in_force) > Int.max_value())
  claim if succeeds {
    bounds_the_traffic(result, rule, @charges) and is_exact(result, rule, @charges)
  }

  gauge = Gauge(rule, @charges)
  possible = Search { basis: :overlapping, readings: gauge.readings() }
  prove bound_every_period(possible.readings, rule, @charges) by {
    prove every capacity: Weight {
      every from: Int {
        every to: Int {
          if is_enough_during(capacity, possible.readings, @charges, from, to)
              and from <= to < Int.max_value() {
            permits(rule.with_capacity(capacity), overlapping_weight(@charges, from, to), from, to)
          }
        }
      }
    } by {
      last_reading_is_enough(gauge, possible.readings, @charges, capacity, from, to)
    }
  }

  possible
}

fn search_alone(sure: [Charge]) -> Search {
  Search { basis: :alone, readings: certain.single_charges(sure) }
}

fn search_sustained(rule: Rule, sure: [Charge]) -> Search {
  proved require are_in_order(sure) and total_weight(sure) <= Int.max_value()

  Search { basis: :inside, readings: certain.sustained(rule, sure) }
}

// The latest moment at which an admission that may have come by `time` could have come.
pub fn Traffic.reach(self, time: Moment) -> Moment {
  proved require any charge in @charges { charge.time.from <= time }
  claim every charge in @charges {
    if charge.time.from <= time { charge.time.to <= result }
  }

  claim any charge in @charges { charge.time.from <= time and charge.time.to == result }

  @reaches[@count_started(time) - 1]
}

pub fn Traffic.count_started(self, time: Moment) -> Size {
  @charges.partition_point(charge => charge.time.from <= time)
}

spec fn are_charges(charges: [Charge], positions: [Size], log: [Decision], in_force: Span) -> Bool {
  charges.size == positions.size and every i, at in positions {
    is_countable(log, at, in_force)
      and charges[i].time == log[at].time.cut_to(in_force)
      and charges[i].is_sure == is_during(log[at].time, in_force)
      and charges[i].weight == log[at].weight
  }
}

// reaches[j] is the latest end among the charges up to j.
spec fn are_reaches(reaches: [Moment], charges: [Charge]) -> Bool {
  reaches.size <= charges.size and every j, reach in reaches {
    (every i in 0..j + 1 { charges[i].time.to <= reach and reaches[i] <= reach })
      and any i in 0..j + 1 { charges[i].time.to == reach }
  }
}

// Each reading counts what its search's basis says, and only the last search is of what's possible.
pub spec fn are_exact(searches: [Search], rule: Rule, charges: [Charge]) -> Bool {
  every at, search in searches {
    (search.basis is :overlapping) == (at == searches.size - 1) and is_exact(search, rule, charges)
  }
}

spec fn is_exact(search: Search, rule: Rule, charges: [Charge]) -> Bool {
  every reading in search.readings { counts(reading, search.basis, rule, charges) }
}

// Wherever the times fall, the members admit no more in a period than the charges could hold.
pub spec fn charges_cover(
  charges: [Charge],
  log: [Decision],
  members: [Size],
  in_force: Span,
) -> Bool {
  every times: List<Int> {
    every from: Int {
      every to: Int {
        if is_placement(log, times) {
          admitted_weight(log, members, in_force, times, from, to)
            <= overlapping_weight(charges, from, to)
        }
      }
    }
  }
}

// Each of the members' admissions that the limit could count has a charge with that part of its
// time.
pub spec fn have_the_times(
  charges: [Charge],
  log: [Decision],
  members: [Size],
  in_force: Span,
) -> Bool {
  opaque
  every at in members {
    if is_countable(log, at, in_force) {
      any charge in charges { charge.time == log[at].time.cut_to(in_force) }
    }
  }
}

// In any period, the charges weigh what the members' admissions do.
pub spec fn weigh_the_same(
  charges: [Charge],
  log: [Decision],
  members: [Size],
  in_force: Span,
) -> Bool {
  opaque
  every from: Int {
    every to: Int {
      (if in_force == Span.all_time() {
        inside_weight(charges, from, to) == sure_weight(log, members, from, to)
      })
        and overlapping_weight(charges, from, to)
          == possible_weight(log, members, in_force, from, to)
    }
  }
}

// A capacity is enough for a period if it's enough for each of these readings that bears on it.
pub spec fn bound_every_period(readings: [Reading], rule: Rule, charges: [Charge]) -> Bool {
  opaque
  every capacity: Weight {
    every from: Int {
      every to: Int {
        if is_enough_during(capacity, readings, charges, from, to)
            and from <= to < Int.max_value() {
          permits(rule.with_capacity(capacity), overlapping_weight(charges, from, to), from, to)
        }
      }
    }
  }
}

// The second search has a reading for each sure charge, and the last bounds the traffic.
pub spec fn are_complete(searches: [Search], rule: Rule, charges: [Charge]) -> Bool {
  searches.size == (if rule is :bucket(_, _) { 3 } else { 4 })
    and searches[1].basis is :alone
    and searches[1].readings.size == sure_charges(charges).size
    and bounds_the_traffic(searches[searches.size - 1], rule, charges)
}

// The search is of what's possible, it bounds every period, and it has readings if there are
// charges.
spec fn bounds_the_traffic(search: Search, rule: Rule, charges: [Charge]) -> Bool {
  search.basis is :overlapping
    and bound_every_period(search.readings, rule, charges)
    and search.readings.is_empty() == charges.is_empty()
}
