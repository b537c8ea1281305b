// What each of a quota's periods held.
import ./readings { Charge }
import ./resets { Period, Resets }
import ./rules { Weight }
import ./tallies { Step, Tally, TooHeavy }

// The weight that must fall in a period, and the weight that could.
pub data Entry { period: Period, inside: Weight, overlapping: Weight }

// An entry for each period in which a charge starts or ends, in order. Any other period has nothing
// inside it, and is only overlapped by charges that overlap the entry before it too.
pub fn ledger(resets: Resets, charges: [Charge]) -> List<Entry> fails TooHeavy {
  starts = Tally(charges.map(charge => Step { time: charge.time.from, weight: charge.weight }))
  ends = Tally(charges.map(charge => Step { time: charge.time.to, weight: charge.weight }))
  narrow = charges.filter(charge => charge.time.to <= resets.period_at(charge.time.from).span.to)
  sure = Tally(narrow.map(charge => Step { time: charge.time.from, weight: charge.weight }))
  periods_holding(resets, starts.times + ends.times).map(period => {
    span = period.span
    Entry {
      period,
      inside: sure.weight_through(span.to) - sure.weight_before(span.from),
      overlapping: starts.weight_through(span.to) - ends.weight_before(span.from),
    }
  })
}

fn periods_holding(resets: Resets, take times: List<Moment>) -> List<Period> {
  times.sort_by_int(time => time.micros())
  var periods = List<Period>()
  for time in times {
    if periods.last() is some(last) and time <= last.span.to { continue }
    periods.push(resets.period_at(time))
  }

  periods
}
