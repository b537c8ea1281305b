// The most of a limit that could have been in use during a span, for judging its refusals.
part proofs/usages

import ./buckets { Bucket, only_refills }
import ./gauges { Gauge, room_lasts }
import ./loads { Load }
import ./maxima { Maxima }
import ./readings { Charge, total_weight }
import ./rules { Rule, Weight }
import ./spans { Span, first_micros }
import ./tallies { Tally, TooHeavy }

// A window or a quota counts all that it admitted, even when it's overdrawn. A bucket stops at
// empty.
pub type Meter = gauge(Gauge) | bucket(Bucket)

fn Meter.starts(self) -> read Tally {
  match self {
    :gauge(gauge) => gauge.load.starts
    :bucket(bucket) => bucket.load.starts
  }
}

pub fn Meter.capacity(self) -> Weight {
  match self {
    :gauge(gauge) => gauge.rule.capacity()
    :bucket(bucket) => bucket.burst
  }
}

fn Meter.in_use(self, time: Moment) -> Weight {
  claim @uses_at_most(result, time.micros()) and @could_use(result, time)

  match self {
    :gauge(gauge) => gauge.read(time).needed
    :bucket(bucket) => bucket.in_use(time)
  }
}

// A meter, with what's in use at the start of each charge. It only rises at those moments.
pub type Usage { pub readonly meter: Meter, at_starts: Maxima }
  claim @at_starts.size == @meter.starts().times.size
  claim every i, start in @meter.starts().times {
    @meter.uses_at_most(@at_starts.at(i), start.micros())
      and @meter.could_use(@at_starts.at(i), start)
  }

// If a bucket was `emptied`, it's taken to have been empty through that moment.
pub fn Usage.new(rule: Rule, charges: [Charge], emptied: Moment?) -> Usage fails TooHeavy {
  claim if fails { total_weight(charges) > Int.max_value() }
  claim if succeeds { result.meter.is_made_of(rule, charges, emptied) }

  load = Load(charges)
  meter: Meter = match rule {
    :window(_) | :quota(_, _) => :gauge(Gauge(rule, load))
    :bucket(rate, burst) => :bucket(Bucket(rate, burst, load, emptied))
  }

  at_starts = Maxima(meter.starts().times.map(time => meter.in_use(time)))
  Usage { meter, at_starts }
}

// The most capacity that could have been in use at any moment of the span. An admission at the very
// moment of a refusal is counted, since it may have come first.
pub fn Usage.most_during(self, span: Span) -> Weight {
  proved require @meter.has_started(span.from.micros())
  claim every micros in span.from.micros()..span.to.micros() + 1 {
    @meter.uses_at_most(result, micros)
  }

  claim any time: Moment {
    span.from <= time <= span.to and @meter.could_use(result, time)
  }

  starts = @meter.starts()
  first = starts.count_through(span.from)
  last = starts.count_through(span.to)
  at_first = @meter.in_use(span.from)
  most = max(at_first, @at_starts.largest(first, last))
  prove most == at_first or any i in first..last { @at_starts.at(i) >= most }
  prove every i in first..last { span.from < starts.times[i] <= span.to }
  prove every micros in span.from.micros()..span.to.micros() + 1 {
    @meter.uses_at_most(most, micros)
  } by {
    started = starts.rank(micros + 1)
    prove first <= started <= last
    if started == first {
      rises_only_at_starts(@meter, at_first, span.from.micros(), most, micros)
    } else {
      start = starts.times[started - 1].micros()
      rises_only_at_starts(@meter, @at_starts.at(started - 1), start, most, micros)
    }
  }

  most
}

pub spec fn Meter.is_made_of(self, rule: Rule, charges: [Charge], emptied: Moment?) -> Bool {
  match self {
    :gauge(gauge) =>
      rule is not :bucket(_, _) and identical(gauge.rule, rule) and gauge.load.measures(charges)
    :bucket(bucket) => identical(rule, :bucket(bucket.rate, bucket.burst))
      and bucket.was_emptied(emptied)
      and bucket.load.measures(charges)
  }
}

// A bucket says nothing of the time before it was emptied.
pub spec fn Meter.has_started(self, micros: Int) -> Bool {
  if self is :bucket(bucket) { bucket.start() <= micros }
}

// No more than this is in use at the microsecond, wherever the times fall.
pub spec fn Meter.uses_at_most(self, used: Int, micros: Int) -> Bool {
  match self {
    :gauge(gauge) => gauge.has_room(gauge.rule.capacity() - used, micros)
    :bucket(bucket) => bucket.lacks_at_most(used, micros)
  }
}

// The charges are enough for this much to be in use at `time`.
pub spec fn Meter.could_use(self, used: Int, time: Moment) -> Bool {
  match self {
    :gauge(gauge) => gauge.accounts_for(used, time)
    :bucket(bucket) => bucket.could_lack(used, time.micros())
  }
}
