// Whether a limit had room for a request that was refused.
import ./decisions { Decision }
import ./gauges { Gauge, room_lasts }
import ./maxima { Maxima }
import ./meaning { had_room }
import ./readings { Charge }
import ./rules { Rule, Weight }
import ./spans { Span }
import ./tallies { TooHeavy }
import ./traffic { charges_cover }

// Which admissions a log is known to have. One that's missing could be the reason for a refusal.
pub type Coverage =
  // It has every admission since the limiter started with all of its allowance.
  | complete
  // It has every admission that was made in this span. Other traffic may have used up any limit.
  | during(Span)

// Returns the positions of a pool's refusals that the rule could justify, given its admissions.
pub fn justifiable_refusals(
  log: [Decision],
  members: [Size],
  rule: Rule,
  charges: [Charge],
  coverage: Coverage,
) -> List<Size> fails TooHeavy {
  proved require charges_cover(charges, log, members)
  claim if succeeds {
    every at in members {
      if at < log.size and log[at].outcome is :refused {
        result.has(at) or had_room(rule, log, members, at)
      }
    }
  }

  refusals = members.filter(at => log[at].outcome is :refused)
  if refusals.is_empty() { return [] }

  all_charges = charges + unrecorded(rule, coverage)
  usage = Usage(rule, all_charges)
  var justifiable = List<Size>()
  for done, at in refusals {
    invariant every each in refusals[..done] {
      justifiable.has(each) or had_room(rule, log, members, each)
    }

    room = rule.capacity() - usage.most_during(log[at].time)
    if log[at].weight > room {
      justifiable.push(at)
    } else {
      proof fits_in_room(usage.gauge, all_charges, log, members, at, room)
    }
  }

  justifiable
}

// Stands in for the traffic outside the log, with a charge on each side that fills the limit.
fn unrecorded(rule: Rule, coverage: Coverage) -> List<Charge> {
  :during(recorded) = coverage else return []
  before = Span { from: Span.all_time().from, to: recorded.from - 1us }
  after = Span { from: recorded.to + 1us, to: Span.all_time().to }
  [
    Charge { time: before, weight: rule.capacity() },
    Charge { time: after, weight: rule.capacity() },
  ]
}

// A gauge, with the capacity that's in use at the start of each of its charges.
type Usage { gauge: Gauge, at_starts: Maxima }
  claim @at_starts.size == @gauge.starts.times.size and every i, start in @gauge.starts.times {
    @gauge.has_room(@gauge.rule.capacity() - @at_starts.at(i), start.micros())
  }

fn Usage.new(rule: Rule, charges: [Charge]) -> Usage fails TooHeavy {
  claim if succeeds { result.gauge.rule == rule and result.gauge.measures(charges) }

  gauge = Gauge(rule, charges)
  at_starts = Maxima(gauge.starts.times.map(time => gauge.read(time).needed))
  Usage { gauge, at_starts }
}

// The most capacity that could have been in use at any moment of the span. An admission at the very
// moment of a refusal is counted, since it may have come first.
fn Usage.most_during(self, span: Span) -> Weight {
  claim every micros in span.from.micros()..span.to.micros() + 1 {
    @gauge.has_room(@gauge.rule.capacity() - result, micros)
  }

  first = @gauge.starts.count_through(span.from)
  last = @gauge.starts.count_through(span.to)
  at_first = @gauge.read(span.from).needed
  most = max(at_first, @at_starts.largest(first, last))
  spec capacity = @gauge.rule.capacity()
  prove every micros in span.from.micros()..span.to.micros() + 1 {
    @gauge.has_room(capacity - most, micros)
  } by {
    started = @gauge.starts.rank(micros + 1)
    prove first <= started <= last
    if started == first {
      room_lasts(@gauge, capacity - at_first, span.from.micros(), capacity - most, micros)
    } else {
      start = @gauge.starts.times[started - 1].micros()
      room_lasts(@gauge, capacity - @at_starts.at(started - 1), start, capacity - most, micros)
    }
  }

  most
}

// Room in the gauge, throughout a decision's span, is room wherever the times fall.
proof fn fits_in_room(
  gauge: Gauge,
  charges: [Charge],
  log: [Decision],
  members: [Size],
  at: Int,
  room: Int,
) {
  require gauge.measures(charges), charges_cover(charges, log, members)
  require 0 <= at < log.size, log[at].weight <= room
  require every micros in log[at].time.from.micros()..log[at].time.to.micros() + 1 {
    gauge.has_room(room, micros)
  }

  claim had_room(gauge.rule, log, members, at)
}
