// What each of a quota's periods held.
import ./certain
import ./readings { Charge, Reading }
import ./resets { Period, PeriodNumber, Resets }
import ./rules { Rule, Weight }
import ./spans { Span }
import ./tallies { Step, Tally, TooHeavy }

// The weight that must fall in a period, and the weight that could.
pub data Entry { period: Period, inside: Weight, overlapping: Weight }

// An entry for each period in which a charge starts or ends, in order. Any other period has nothing
// inside it, and is only overlapped by charges that overlap the entry before it too.
pub fn ledger(resets: Resets, charges: [Charge]) -> List<Entry> fails TooHeavy {
  starts = Tally(charges.map(charge => Step { time: charge.time.from, weight: charge.weight }))
  ends = Tally(charges.map(charge => Step { time: charge.time.to, weight: charge.weight }))
  narrow = charges.filter(charge => charge.time.to <= resets.period_at(charge.time.from).span.to)
  sure = Tally(narrow.map(charge => Step { time: charge.time.from, weight: charge.weight }))
  periods_holding(resets, starts.times + ends.times).map(period => {
    span = period.span
    Entry {
      period,
      inside: sure.weight_through(span.to) - sure.weight_before(span.from),
      overlapping: starts.weight_through(span.to) - ends.weight_before(span.from),
    }
  })
}

fn periods_holding(resets: Resets, take times: List<Moment>) -> List<Period> {
  times.sort_by_int(time => time.micros())
  var periods = List<Period>()
  for time in times {
    if periods.last() is some(last) and time <= last.span.to { continue }
    periods.push(resets.period_at(time))
  }

  periods
}

// For each period in which a charge ends, a reading of the run of periods up to then that's
// furthest over their quotas. If time is counted in periods, a quota is a window that's one tick
// long, so this is the search across several windows.
pub fn runs(quota: Weight, resets: Resets, charges: [Charge], entries: [Entry]) -> List<Reading> {
  rule = Rule.quota(quota, resets)
  ticked = charges.map(charge => Charge { ..charge, time: in_ticks(resets, charge.time) })
  certain.sustained(Rule.per_window(quota, 1us), ticked).map(run => {
    span = Span {
      from: period_of(run.span.from, entries).from,
      to: period_of(run.span.to, entries).to,
    }

    Reading(rule, span, run.weight)
  })
}

fn in_ticks(resets: Resets, span: Span) -> Span {
  Span {
    from: tick_of(resets.period_at(span.from).number),
    to: tick_of(resets.period_at(span.to).number),
  }
}

fn tick_of(number: PeriodNumber) -> Moment { Moment.epoch() + number * 1us }

fn period_of(tick: Moment, entries: [Entry]) -> Span {
  entries[entries.partition_point(entry => entry.period.number < tick.micros())].period.span
}
