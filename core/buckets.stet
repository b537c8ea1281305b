// How little a token bucket could have held, for judging its refusals. It stops at empty, where the
// gauge that finds violations counts all of an overrun.
//
// The later that an admission comes, the less of it has been refilled. So the bucket is lowest at a
// moment if each charge came at the end of its span, or else at that very moment.
import ./maxima { Maxima }
import ./readings { Charge, total_weight }
import ./rules { Rate, Weight }
import ./spans { Span }
import ./tallies { Step, Tally, TooHeavy }

// What a bucket lacks of its burst at a time, scaled by its rate's period.
data Level { time: Moment, missing: i128 } where 0 <= missing <= 1 << 123

fn Level.missing_at(self, rate: Rate, time: Moment) -> i128 {
  max(@missing - i128(rate.weight) * max(time - @time, 0s).micros(), 0)
}

type Bucket {
  rate: Rate,
  burst: Weight,
  starts: Tally,
  ends: Tally,
  // levels[i] is where the first i ends leave it.
  levels: List<Level>,
} where levels.size == ends.totals.size

fn Bucket.new(rate: Rate, burst: Weight, charges: [Charge], emptied: Moment?) -> Bucket
    fails TooHeavy {
  starts = Tally(charges.map(charge => Step { time: charge.time.from, weight: charge.weight }))
  ends = Tally(charges.map(charge => Step { time: charge.time.to, weight: charge.weight }))
  per = i128(rate.per.micros())
  var level = if emptied is some(time) {
    Level { time, missing: burst * per }
  } else {
    Level { time: Span.all_time().from, missing: 0 }
  }

  var levels: List<Level> = [level]
  for at, end in ends.times {
    weight = ends.totals[at + 1] - ends.totals[at]
    missing = min(level.missing_at(rate, end) + weight * per, burst * per)
    level = Level { time: max(level.time, end), missing }
    levels.push(level)
  }

  Bucket { rate, burst, starts, ends, levels }
}

// The most tokens that it could have lacked at `time`, counting part of one as a whole.
fn Bucket.in_use(self, time: Moment) -> Weight {
  ended = @ends.count_before(time)
  per = i128(@rate.per.micros())
  earlier = (@levels[ended].missing_at(@rate, time) + per - 1) / per
  Weight(min(earlier + @starts.weight_through(time) - @ends.totals[ended], @burst))
}

// A bucket, with the tokens that are in use at the start of each of its charges.
pub type BucketUsage { bucket: Bucket, at_starts: Maxima }

// The bucket starts full. If it was `emptied`, it's taken to have been empty through that moment.
pub fn BucketUsage.new(
  rate: Rate,
  burst: Weight,
  charges: [Charge],
  emptied: Moment?,
) -> BucketUsage fails TooHeavy {
  bucket = Bucket(rate, burst, charges, emptied)
  at_starts = Maxima(bucket.starts.times.map(time => bucket.in_use(time)))
  BucketUsage { bucket, at_starts }
}

// The fewest whole tokens that the bucket could have held at any moment of the span. An admission
// at the very moment of a refusal is counted, since it may have come first.
pub fn BucketUsage.least_held(self, span: Span) -> Weight {
  first = @bucket.starts.count_through(span.from)
  last = @bucket.starts.count_through(span.to)
  @bucket.burst - max(@bucket.in_use(span.from), @at_starts.largest(first, last))
}
