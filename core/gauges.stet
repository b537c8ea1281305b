// How full a limit could have been at any moment.
part proofs/gauges

import ./loads { Load }
import ./meaning { is_reset, permits }
import ./readings { Charge, Reading, bears_on, is_enough_during, is_one_period, overlapping_weight }
import ./rules { Rate, Rule, Weight }
import ./spans { Span }
import ./tallies { Tally }

pub type Gauge {
  pub readonly rule: Rule,
  pub readonly load: Load,
  // For a bucket, anchors[i] says which of the ends up to i begins the periods that drain it most.
  anchors: List<Size>,
}
  claim if @rule is :bucket(rate, _) {
    @anchors.size == @load.ends.times.size and are_anchors(@anchors, @load.ends, rate)
  }

pub fn Gauge.new(rule: Rule, take load: Load) -> Gauge {
  claim identical(result.rule, rule) and identical(result.load, old load)

  anchors = if rule is :bucket(rate, _) { find_anchors(load.ends, rate) } else { [] }
  Gauge { rule, load, anchors }
}

// Which of two starts drains a bucket more doesn't depend on when the period ends, so one pass
// finds the best so far. A tie goes to the later start, which gives the shorter period.
fn find_anchors(ends: Tally, rate: Rate) -> List<Size> {
  claim result.size == ends.times.size and are_anchors(result, ends, rate)

  var anchors = List<Size>(), best: Size = 0
  for at in 0..ends.times.size {
    invariant anchors.size == at and best <= at and (best < at or at == 0)
    invariant every i in 0..at {
      exact_headroom(ends, rate, i) <= exact_headroom(ends, rate, best)
    }

    if headroom(ends, rate, at) >= headroom(ends, rate, best) { best = at }
    anchors.push(best)
  }

  anchors
}

// How far the refill is ahead of the traffic at one of the ends, scaled by the rate's period.
fn headroom(ends: Tally, rate: Rate, at: Size) -> i128 {
  require at < ends.times.size
  claim result == exact_headroom(ends, rate, at)

  i128(rate.weight) * ends.times[at].micros() - i128(ends.totals[at]) * rate.per.micros()
}

// Of the periods that end at `time`, the one that could need the most capacity.
pub fn Gauge.read(self, time: Moment) -> Reading {
  claim @is_reading(result, time)
  claim @accounts_for(result.needed, time)
  claim @has_room(@rule.capacity() - result.needed, time.micros()) by {
    prove every from: Int {
      if from <= time.micros() {
        @permits_from(@rule.capacity() - result.needed, from, time.micros())
      }
    } by {
      if @rule is :bucket(rate, _) {
        anchor_is_worst(self, rate, result.needed, from, time.micros())
      }
    }
  }

  match @rule {
    :window(rate) => @read_from(@load.ends.count_before(time - (rate.per - 1us)), time)
    :bucket(_, _) => {
      ended = @load.ends.count_before(time)
      instant = @read_from(ended, time)
      if ended == 0 { return instant }
      longer = @read_from(@anchors[ended - 1], time)
      if longer.needed > instant.needed { longer } else { instant }
    }
    :quota(_, resets) => @read_from(@load.ends.count_before(resets.period_at(time).span.from), time)
  }
}

// Leaves out the charges that end first, and reads the shortest period that reaches all the others.
fn Gauge.read_from(self, left_out: Size, time: Moment) -> Reading {
  proved require left_out <= @load.ends.rank(time.micros())
  claim left_out < @load.ends.totals.size and @covers(result.needed, left_out, time.micros())

  from = if @load.ends.times.get(left_out) is some(end) { min(end, time) } else { time }
  Reading(
    @rule,
    Span { from, to: time },
    @load.starts.weight_through(time) - @load.ends.totals[left_out],
  )
}

// A reading at the start of each charge, in order. The gauge only rises at those moments.
pub fn Gauge.readings(self) -> List<Reading> {
  claim result.size == @load.starts.times.size
  claim every at, reading in result { @is_reading(reading, @load.starts.times[at]) }
  claim @leave_room(result)

  @load.starts.times.map(time => @read(time))
}

// The reading ends at `time`, and counts all that its span could hold.
pub spec fn Gauge.is_reading(self, reading: Reading, time: Moment) -> Bool {
  reading.span.to == time
    and is_one_period(reading.span, @rule)
    and reading.weight == @load.could_hold(reading.span.from.micros(), time.micros())
    and reading.needed == @rule.capacity_needed(reading.weight, reading.span)
}

// Whether the rule is sure to permit `extra` more weight at the microsecond `to`.
pub spec fn Gauge.has_room(self, extra: Int, to: Int) -> Bool {
  every from: Int {
    if from <= to { @permits_from(extra, from, to) }
  }
}

// `used` is no more than could have come by `time`. Under a quota, it's no more than could have
// come since any reset by then.
pub spec fn Gauge.accounts_for(self, used: Int, time: Moment) -> Bool {
  used <= @load.starts.before(time.micros() + 1)
    and if @rule is :quota(_, resets) {
      every reset: Moment {
        if is_reset(reset, resets) and reset <= time {
          used <= @load.could_hold(reset.micros(), time.micros())
        }
      }
    }
}

// At the start of each charge, there's room for all but what its reading needed.
pub spec fn Gauge.leave_room(self, readings: [Reading]) -> Bool {
  readings.size == @load.starts.times.size and every at, reading in readings {
    reading.span.to == @load.starts.times[at]
      and @has_room(@rule.capacity() - reading.needed, @load.starts.times[at].micros())
  }
}

spec fn Gauge.permits_from(self, extra: Int, from: Int, to: Int) -> Bool {
  permits(@rule, @load.could_hold(from, to) + extra, from, to)
}

// Whether this capacity is enough for the period that `read_from` reads.
spec fn Gauge.covers(self, capacity: Int, left_out: Int, to: Int) -> Bool {
  if not 0 <= left_out < @load.ends.totals.size { return false }
  from = if left_out < @load.ends.times.size {
    min(@load.ends.times[left_out].micros(), to)
  } else {
    to
  }

  permits(
    @rule,
    @load.starts.before(to + 1) - @load.ends.totals[left_out] + @rule.capacity() - capacity,
    from,
    to,
  )
}

spec fn exact_headroom(ends: Tally, rate: Rate, at: Int) -> Int {
  if not 0 <= at < ends.times.size { return 0 }
  rate.weight * ends.times[at].micros() - ends.totals[at] * rate.per.micros()
}

spec fn are_anchors(anchors: [Size], ends: Tally, rate: Rate) -> Bool {
  every j in 0..anchors.size {
    anchors[j] <= j and every i in 0..j + 1 {
      exact_headroom(ends, rate, i) <= exact_headroom(ends, rate, anchors[j])
    }
  }
}
