// How little a token bucket could have held, for judging its refusals. It stops at empty, where the
// gauge that finds violations counts all of an overrun.
//
// The later that an admission comes, the less of it has been refilled. So the bucket is lowest at a
// moment if each charge came at the end of its span, or else at that very moment.
part proofs/buckets

import ./loads { Load }
import ./maxima { Maxima }
import ./meaning { History }
import ./readings { Charge, overlapping_weight, total_weight }
import ./rules { Rate, Weight }
import ./spans { Span, first_micros }
import ./tallies { Tally, TooHeavy }

// What a bucket lacks of its burst at a time, scaled by its rate's period.
data Level { time: Moment, missing: i128 } where 0 <= missing <= 1 << 123

fn Level.missing_at(self, rate: Rate, time: Moment) -> i128 {
  claim result == @missing_by(rate, time.micros())

  max(@missing - i128(rate.weight) * max(time - @time, 0s).micros(), 0)
}

type Bucket {
  rate: Rate,
  burst: Weight,
  load: Load,
  // levels[i] is where the first i ends leave it.
  levels: List<Level>,
} where levels.size == load.ends.totals.size
  claim are_levels(@levels, @rate, @burst, @load.ends)

fn Bucket.new(rate: Rate, burst: Weight, take load: Load, emptied: Moment?) -> Bucket {
  claim result.rate == rate and result.burst == burst and identical(result.load, old load)
  claim result.was_emptied(emptied)

  ends = load.ends
  per = i128(rate.per.micros())
  var level = if emptied is some(time) {
    Level { time, missing: burst * per }
  } else {
    Level { time: Span.all_time().from, missing: 0 }
  }

  var levels: List<Level> = [level]
  spec first = level
  for at, end in ends.times {
    invariant levels.size == at + 1 and levels[0] == first and levels[at] == level
    invariant are_levels(levels, rate, burst, ends)

    weight = ends.totals[at + 1] - ends.totals[at]
    missing = min(level.missing_at(rate, end) + weight * per, burst * per)
    level = Level { time: max(level.time, end), missing }
    levels.push(level)
  }

  Bucket { rate, burst, load, levels }
}

// The most tokens that it could have lacked at `time`, counting part of one as a whole.
fn Bucket.in_use(self, time: Moment) -> Weight {
  claim @is_in_use(result, time.micros())

  ended = @load.ends.count_before(time)
  per = i128(@rate.per.micros())
  earlier = (@levels[ended].missing_at(@rate, time) + per - 1) / per
  Weight(min(earlier + @load.starts.weight_through(time) - @load.ends.totals[ended], @burst))
}

// A bucket, with the tokens that are in use at the start of each of its charges.
pub type BucketUsage { bucket: Bucket, at_starts: Maxima }
  claim @at_starts.size == @bucket.load.starts.times.size
    and every i, start in @bucket.load.starts.times {
      @bucket.is_in_use(@at_starts.at(i), start.micros())
    }

// The bucket starts full. If it was `emptied`, it's taken to have been empty through that moment.
pub fn BucketUsage.new(
  rate: Rate,
  burst: Weight,
  charges: [Charge],
  emptied: Moment?,
) -> BucketUsage fails TooHeavy {
  claim if fails { total_weight(charges) > Int.max_value() }
  claim if succeeds { result.is_made_of(rate, burst, charges, emptied) }

  bucket = Bucket(rate, burst, Load(charges), emptied)
  at_starts = Maxima(bucket.load.starts.times.map(time => bucket.in_use(time)))
  BucketUsage { bucket, at_starts }
}

// The fewest whole tokens that the bucket could have held at any moment of the span. An admission
// at the very moment of a refusal is counted, since it may have come first.
pub fn BucketUsage.least_held(self, span: Span) -> Weight {
  proved require @start() <= span.from.micros()
  claim @is_least_held(result, span)

  first = @bucket.load.starts.count_through(span.from)
  last = @bucket.load.starts.count_through(span.to)
  at_first = @bucket.in_use(span.from)
  most = max(at_first, @at_starts.largest(first, last))
  prove most == at_first or any i in first..last { @at_starts.at(i) >= most }
  prove every micros in span.from.micros()..span.to.micros() + 1 {
    @bucket.lacks_at_most(most, micros)
  } by {
    started = @bucket.load.starts.rank(micros + 1)
    prove first <= started <= last
    if started == first {
      only_refills(@bucket, at_first, span.from.micros(), most, micros)
    } else {
      start = @bucket.load.starts.times[started - 1].micros()
      only_refills(@bucket, @at_starts.at(started - 1), start, most, micros)
    }
  }

  @bucket.burst - most
}
