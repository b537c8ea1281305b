// How full a limit could have been at any moment.
//
// Each charge's time can fall anywhere in its span, whatever the others do. So the most that a
// period could hold is the weight of every charge whose span overlaps it, which is the weight that
// has started by its end, less the weight that ended before its start.
import ./readings { Charge, Reading }
import ./rules { Rate, Rule }
import ./spans { Span }
import ./tallies { Step, Tally, TooHeavy }

pub type Gauge {
  rule: Rule,
  pub readonly starts: Tally,
  ends: Tally,
  // For a bucket, anchors[i] says which of the ends up to i begins the periods that drain it most.
  anchors: List<Size>,
}

pub fn Gauge.new(rule: Rule, charges: [Charge]) -> Gauge fails TooHeavy {
  starts = Tally(charges.map(charge => Step { time: charge.time.from, weight: charge.weight }))
  ends = Tally(charges.map(charge => Step { time: charge.time.to, weight: charge.weight }))
  anchors = if rule is :bucket(rate, _) { find_anchors(ends, rate) } else { [] }
  Gauge { rule, starts, ends, anchors }
}

// Which of two starts drains a bucket more doesn't depend on when the period ends, so one pass
// finds the best so far. A tie goes to the later start, which gives the shorter period.
fn find_anchors(ends: Tally, rate: Rate) -> List<Size> {
  var anchors = List<Size>(), best: Size = 0
  for at in 0..ends.times.size {
    if headroom(ends, rate, at) >= headroom(ends, rate, best) { best = at }
    anchors.push(best)
  }

  anchors
}

// How far the refill is ahead of the traffic at one of the ends, scaled by the rate's period.
fn headroom(ends: Tally, rate: Rate, at: Size) -> i128 {
  require at < ends.times.size

  i128(rate.weight) * ends.times[at].micros() - i128(ends.totals[at]) * rate.per.micros()
}

// Of the periods that end at `time`, the one that could need the most capacity.
pub fn Gauge.read(self, time: Moment) -> Reading {
  match @rule {
    :window(rate) => @read_from(@ends.count_before(time - (rate.per - 1us)), time)
    :bucket(_, _) => {
      ended = @ends.count_before(time)
      instant = @read_from(ended, time)
      if ended == 0 { return instant }
      longer = @read_from(@anchors[ended - 1], time)
      if longer.needed > instant.needed { longer } else { instant }
    }
  }
}

// Leaves out the charges that end first, and reads the shortest period that reaches all the others.
fn Gauge.read_from(self, left_out: Size, time: Moment) -> Reading {
  from = if @ends.times.get(left_out) is some(end) { min(end, time) } else { time }
  Reading(@rule, Span { from, to: time }, @starts.weight_through(time) - @ends.totals[left_out])
}

// A reading at the start of each charge, in order. The gauge only rises at those moments.
pub fn Gauge.readings(self) -> List<Reading> { @starts.times.map(time => @read(time)) }
