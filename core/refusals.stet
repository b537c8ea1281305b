// Whether a limit had room for a request that was refused.
import ./decisions { Decision }
import ./gauges { Gauge }
import ./maxima { Maxima }
import ./readings { Charge }
import ./rules { Rule, Weight }
import ./spans { Span }
import ./tallies { TooHeavy }

// Which admissions a log is known to have. One that's missing could be the reason for a refusal.
pub type Coverage =
  // It has every admission since the limiter started with all of its allowance.
  | complete
  // It has every admission that was made in this span. Other traffic may have used up any limit.
  | during(Span)

// Returns the positions of a pool's refusals that the rule could justify, given its admissions.
pub fn justifiable_refusals(
  log: [Decision],
  members: [Size],
  rule: Rule,
  charges: [Charge],
  coverage: Coverage,
) -> List<Size> fails TooHeavy {
  refusals = members.filter(at => log[at].outcome is :refused)
  if refusals.is_empty() { return [] }

  usage = Usage(rule, charges + unrecorded(rule, coverage))
  refusals.filter(at => log[at].weight > rule.capacity() - usage.most_during(log[at].time))
}

// Stands in for the traffic outside the log, with a charge on each side that fills the limit.
fn unrecorded(rule: Rule, coverage: Coverage) -> List<Charge> {
  :during(recorded) = coverage else return []
  before = Span { from: Span.all_time().from, to: recorded.from - 1us }
  after = Span { from: recorded.to + 1us, to: Span.all_time().to }
  [
    Charge { time: before, weight: rule.capacity() },
    Charge { time: after, weight: rule.capacity() },
  ]
}

// A gauge, with the capacity that's in use at the start of each of its charges.
type Usage { gauge: Gauge, at_starts: Maxima }

fn Usage.new(rule: Rule, charges: [Charge]) -> Usage fails TooHeavy {
  gauge = Gauge(rule, charges)
  at_starts = Maxima(gauge.starts.times.map(time => gauge.read(time).needed))
  Usage { gauge, at_starts }
}

// The most capacity that could have been in use at any moment of the span. An admission at the very
// moment of a refusal is counted, since it may have come first.
fn Usage.most_during(self, span: Span) -> Weight {
  first = @gauge.starts.count_through(span.from)
  last = @gauge.starts.count_through(span.to)
  max(@gauge.read(span.from).needed, @at_starts.largest(first, last))
}
