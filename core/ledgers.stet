// What each of a quota's periods held.
part proofs/ledgers

import ./certain { fits_charges }
import ./loads { Load }
import ./meaning { is_period, is_reset_between, permits }
import ./readings {
  Charge, Reading, are_in_order, counts_inside, inside_weight, is_enough_during, overlapping_weight,
  total_weight,
}
import ./resets { Period, PeriodNumber, Resets, periods_are_in_order }
import ./rules { Rule, Weight }
import ./spans { Span }
import ./tallies { Step, Tally, TooHeavy, weight_of }

// The weight that must fall in a period, and the weight that could.
pub data Entry { period: Period, inside: Weight, overlapping: Weight }

// An entry for each period in which a charge starts or ends, in order. Any other period has nothing
// inside it, and is only overlapped by charges that overlap the entry before it too.
pub fn ledger(resets: Resets, charges: [Charge]) -> List<Entry> fails TooHeavy {
  claim fails == (total_weight(charges) > Int.max_value())
  claim if succeeds { is_ledger(result, resets, charges) }

  load = Load(charges)
  Load { starts, ends } = load
  narrow = charges.filter(charge => charge.time.to <= resets.period_at(charge.time.from).span.to)
  sure = Tally(narrow.map(charge => Step { time: charge.time.from, weight: charge.weight }))
  periods = periods_holding(resets, starts.times + ends.times)
  prove every charge in charges {
    (starts.times + ends.times).has(charge.time.from)
      and (starts.times + ends.times).has(charge.time.to)
  }

  var entries = List<Entry>()
  for done, period in periods {
    invariant entries.size == done and every at, entry in entries {
      entry.period == periods[at] and is_entry(entry, resets, charges)
    }

    span = period.span
    proof narrow_starts_are_inside(resets, period, charges, narrow)
    entries.push(Entry {
      period,
      inside: sure.weight_through(span.to) - sure.weight_before(span.from),
      overlapping: starts.weight_through(span.to) - ends.weight_before(span.from),
    })
  }

  prove entries.map(entry => entry.period) == periods
  prove every period in periods {
    any entry in entries { entry.period == period }
  }

  entries
}

fn periods_holding(resets: Resets, take times: List<Moment>) -> List<Period> {
  claim are_in_turn(result)
  claim every period in result {
    is_whole(period, resets) and any time in old times { holds(period.span, time) }
  }

  claim every time in old times {
    any period in result { holds(period.span, time) }
  }

  times.sort_by_int(time => time.micros())
  var periods = List<Period>()
  for done, time in times {
    invariant are_in_turn(periods)
    invariant every period in periods {
      is_whole(period, resets) and any each in times[..done] { holds(period.span, each) }
    }

    invariant every each in times[..done] {
      any period in periods { holds(period.span, each) }
    }

    if periods.last() is some(last) and time <= last.span.to { continue }
    proof period_is_whole(resets, time)
    periods.push(resets.period_at(time))
  }

  periods
}

// For each period in which a charge ends, a reading of the run of periods up to then that's
// furthest over their quotas. If time is counted in periods, a quota is a window that's one tick
// long, so this is the search across several windows.
pub fn runs(quota: Weight, resets: Resets, charges: [Charge], entries: [Entry]) -> List<Reading> {
  proved require are_in_order(charges) and total_weight(charges) <= Int.max_value()
  proved require is_ledger(entries, resets, charges)
  claim every reading in result { counts_inside(reading, :quota(quota, resets), charges) }

  rule = Rule.quota(quota, resets)
  ticked = charges.map(charge => Charge { ..charge, time: in_ticks(resets, charge.time) })
  proof ticks_are_in_order(resets, charges, ticked)
  certain.sustained(Rule.per_window(quota, 1us), ticked).map(run => {
    proof has_entries(run.span, entries, resets, charges, ticked)
    (first, last) = (period_of(run.span.from, entries), period_of(run.span.to, entries))
    proof run_weighs_the_same(first, last, resets, charges, ticked)
    Reading(rule, Span { from: first.span.from, to: last.span.to }, run.weight)
  })
}

fn in_ticks(resets: Resets, span: Span) -> Span {
  claim result.from.micros() == resets.period_at(span.from).number
  claim result.to.micros() == resets.period_at(span.to).number

  proof periods_are_in_order(resets, span.from, span.to)
  Span {
    from: tick_of(resets.period_at(span.from).number),
    to: tick_of(resets.period_at(span.to).number),
  }
}

fn tick_of(number: PeriodNumber) -> Moment { Moment.epoch() + number * 1us }

fn period_of(tick: Moment, entries: [Entry]) -> Period {
  proved require are_in_turn(entries.map(entry => entry.period))
  proved require any entry in entries { entry.period.number == tick.micros() }
  claim result.number == tick.micros() and any entry in entries { entry.period == result }

  entries[entries.partition_point(entry => entry.period.number < tick.micros())].period
}

pub spec fn is_ledger(entries: [Entry], resets: Resets, charges: [Charge]) -> Bool {
  are_in_turn(entries.map(entry => entry.period))
    and (every entry in entries { is_entry(entry, resets, charges) })
    and every charge in charges {
      (any entry in entries { holds(entry.period.span, charge.time.from) })
        and any entry in entries { holds(entry.period.span, charge.time.to) }
    }
}

pub spec fn is_entry(entry: Entry, resets: Resets, charges: [Charge]) -> Bool {
  span = entry.period.span
  is_whole(entry.period, resets)
    and entry.inside == inside_weight(charges, span.from.micros(), span.to.micros())
    and entry.overlapping == overlapping_weight(charges, span.from.micros(), span.to.micros())
    and any charge in charges { holds(span, charge.time.from) or holds(span, charge.time.to) }
}

// It's the period of each moment in it, and comes between those of all earlier and later moments.
pub spec fn is_whole(period: Period, resets: Resets) -> Bool {
  opaque
  is_period(period.span, resets) and every time: Moment {
    other = resets.period_at(time)
    if time < period.span.from {
      other.number < period.number and other.span.to < period.span.from
    } else if period.span.to < time {
      period.number < other.number and period.span.to < other.span.from
    } else {
      other == period
    }
  }
}

pub spec fn holds(span: Span, time: Moment) -> Bool { span.from <= time <= span.to }

spec fn are_in_turn(periods: [Period]) -> Bool {
  every j in 0..periods.size {
    every i in 0..j {
      periods[i].number < periods[j].number and periods[i].span.to < periods[j].span.from
    }
  }
}
