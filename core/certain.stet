// Periods that were heavy wherever the times fall. A reading here counts just the charges whose
// whole spans lie inside its own.
part proofs/certain

import ./loads { Load }
import ./readings {
  Charge, Reading, are_in_order, counts_inside, counts_one, inside_weight, total_weight,
}
import ./rules { Rate, Rule }
import ./spans { Span }
import ./start_trees { StartTree, added_weight }
import ./tallies { TooHeavy }

// For each charge that fits in one window, a reading of the window that ends with it.
pub fn single_windows(rate: Rate, charges: [Charge]) -> List<Reading> fails TooHeavy {
  claim if fails { total_weight(charges) > Int.max_value() }
  claim if succeeds {
    every reading in result { counts_inside(reading, :window(rate), charges) }
  }

  narrow = charges.filter(charge => charge.time.length() < rate.per)
  load = Load(narrow)
  Load { starts, ends } = load
  ends.times.map(to => {
    // A narrow charge that starts before the window also ends before the window does.
    too_early = starts.count_before(to - (rate.per - 1us))
    proof window_weight(charges, narrow, load, rate.per, to, too_early)
    weight = ends.weight_through(to) - starts.totals[too_early]
    Reading(:window(rate), Span { from: starts.times[too_early], to }, weight)
  })
}

// For each charge, a reading of it alone. A request can't be split, so the rule needs room for all
// of it at once, however uncertain its time is.
pub fn single_charges(charges: [Charge]) -> List<Reading> {
  claim result.size == charges.size and every reading in result { counts_one(reading, charges) }

  charges.map(charge => Reading { span: charge.time, weight: charge.weight, needed: charge.weight })
}

// For each moment at which a charge ends, a reading of the period up to then that's furthest ahead
// of the rule's sustained rate. That's the worst period for a bucket. For a window, it finds
// traffic that's too heavy for several windows together, though no one window is sure to hold it.
pub fn sustained(rule: Rule, charges: [Charge]) -> List<Reading> {
  proved require are_in_order(charges) and total_weight(charges) <= Int.max_value()
  claim every reading in result { counts_inside(reading, rule, charges) }
  claim every reading in result { fits_charges(reading.span, charges) }

  var by_end = List.filled_by(charges.size, at => at)
  by_end.sort_by_int(at => charges[at].time.to.micros())

  var tree = StartTree(rule.rate(), charges), readings = List<Reading>()
  for done, at in by_end {
    invariant every i in 0..charges.size { tree.is_added[i] == by_end[..done].has(i) }

    worst = tree.add(at, charges[at])
    to = charges[at].time.to
    if by_end.get(done + 1) is some(next) and charges[next].time.to == to { continue }
    proof added_by_then(charges, tree.is_added, worst.from.micros(), to.micros())
    readings.push(Reading(rule, Span { from: worst.from, to }, worst.weight))
  }

  readings
}

// The span starts when one of the charges does, and ends when one does.
pub spec fn fits_charges(span: Span, charges: [Charge]) -> Bool {
  (any charge in charges { charge.time.from == span.from })
    and any charge in charges { charge.time.to == span.to }
}
