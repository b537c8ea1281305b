// The lemmas behind the ledger's claims.
part of ledgers

proof fn period_is_whole(resets: Resets, time: Moment) {
  claim is_whole(resets.period_at(time), resets)

  period = resets.period_at(time)
  prove every moment: Moment {
    other = resets.period_at(moment)
    if moment < period.span.from {
      other.number < period.number and other.span.to < period.span.from
    } else if period.span.to < moment {
      period.number < other.number and period.span.to < other.span.from
    } else {
      other == period
    }
  } by {
    if moment <= time {
      periods_are_in_order(resets, moment, time)
    } else {
      periods_are_in_order(resets, time, moment)
    }
  }
}

// A charge that doesn't straddle a reset lies inside the period in which it starts.
proof fn narrow_starts_are_inside(
  resets: Resets,
  period: Period,
  charges: [Charge],
  narrow: [Charge],
) {
  spec from = period.span.from.micros()
  spec to = period.span.to.micros()
  spec steps = narrow.map(charge => Step { time: charge.time.from, weight: charge.weight })

  require is_whole(period, resets)
  require narrow
    == charges.filter(charge => charge.time.to <= resets.period_at(charge.time.from).span.to)

  claim weight_of(steps, to + 1) - weight_of(steps, from) == inside_weight(charges, from, to)
}

spec fn are_ticked(ticked: [Charge], resets: Resets, charges: [Charge]) -> Bool {
  ticked.size == charges.size and every at, charge in charges {
    ticked[at].weight == charge.weight
      and ticked[at].time.from.micros() == resets.period_at(charge.time.from).number
      and ticked[at].time.to.micros() == resets.period_at(charge.time.to).number
  }
}

proof fn ticks_are_in_order(resets: Resets, charges: [Charge], ticked: [Charge]) {
  require are_ticked(ticked, resets, charges), are_in_order(charges)
  claim are_in_order(ticked) and total_weight(ticked) == total_weight(charges)

  prove every j in 0..charges.size {
    every i in 0..j { ticked[i].time.from <= ticked[j].time.from }
  } by {
    periods_are_in_order(resets, charges[i].time.from, charges[j].time.from)
  }
}

proof fn has_entries(
  run: Span,
  entries: [Entry],
  resets: Resets,
  charges: [Charge],
  ticked: [Charge],
) {
  require are_ticked(ticked, resets, charges),
    is_ledger(entries, resets, charges),
    fits_charges(run, ticked)
  claim any entry in entries { entry.period.number == run.from.micros() }
  claim any entry in entries { entry.period.number == run.to.micros() }

  prove every entry in entries {
    every time: Moment {
      if holds(entry.period.span, time) { resets.period_at(time) == entry.period }
    }
  }
}

proof fn run_weighs_the_same(
  first: Period,
  last: Period,
  resets: Resets,
  charges: [Charge],
  ticked: [Charge],
) {
  require are_ticked(ticked, resets, charges)
  require is_whole(first, resets), is_whole(last, resets), first.number <= last.number
  claim first.span.from <= last.span.to
  claim inside_weight(ticked, first.number, last.number)
    == inside_weight(charges, first.span.from.micros(), last.span.to.micros())
}

// If any charge could fall at `from` through `to`, and no reset does, then the last entry to start
// by then counts every such charge.
pub proof fn last_entry_is_enough(
  entries: [Entry],
  readings: [Reading],
  resets: Resets,
  charges: [Charge],
  capacity: Weight,
  from: Int,
  to: Int,
) {
  require is_ledger(entries, resets, charges), from <= to
  require readings.size == entries.size and every at, entry in entries {
    readings[at].span == entry.period.span and readings[at].needed == entry.overlapping
  }

  require is_enough_during(capacity, readings, charges, from, to)
  claim permits(:quota(capacity, resets), overlapping_weight(charges, from, to), from, to)

  if is_reset_between(resets, from, to) { return }
  if any charge in charges {
    charge.time.from.micros() <= to and from <= charge.time.to.micros()
  } {
    last = entries.find_last_where(entry => entry.period.span.from.micros() <= to) else 0
    span = entries[last].period.span
    prove is_period(span, resets)
    prove every charge in charges {
      if charge.time.from.micros() <= to { charge.time.from <= span.to }
    }

    prove overlapping_weight(charges, from, to)
      <= overlapping_weight(charges, span.from.micros(), span.to.micros())
  }
}
