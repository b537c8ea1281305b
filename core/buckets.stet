// How little a token bucket could have held, for judging its refusals. It stops at empty, where the
// gauge that finds violations counts all of an overrun.
//
// The later that an admission comes, the less of it has been refilled. So the bucket is lowest at a
// moment if each charge came at the end of its span, or else at that very moment.
part proofs/buckets

import ./loads { Load }
import ./meaning { History }
import ./rules { Rate, Weight }
import ./spans { Span, first_micros }
import ./tallies { Tally }

// What a bucket lacks of its burst at a time, scaled by its rate's period.
data Level { time: Moment, missing: i128 } where 0 <= missing <= 1 << 123

fn Level.missing_at(self, rate: Rate, time: Moment) -> i128 {
  claim result == @missing_by(rate, time.micros())

  max(@missing - i128(rate.weight) * max(time - @time, 0s).micros(), 0)
}

pub type Bucket {
  pub readonly rate: Rate,
  pub readonly burst: Weight,
  pub readonly load: Load,
  // levels[i] is where the first i ends leave it.
  levels: List<Level>,
} where levels.size == load.ends.totals.size
  claim are_levels(@levels, @rate, @burst, @load.ends)

// The bucket starts full. If it was `emptied`, it's taken to have been empty through that moment.
pub fn Bucket.new(rate: Rate, burst: Weight, take load: Load, emptied: Moment?) -> Bucket {
  claim result.rate == rate and result.burst == burst and identical(result.load, old load)
  claim result.was_emptied(emptied)

  ends = load.ends
  per = i128(rate.per.micros())
  var level = if emptied is some(time) {
    Level { time, missing: burst * per }
  } else {
    Level { time: Span.all_time().from, missing: 0 }
  }

  var levels: List<Level> = [level]
  spec first = level
  for at, end in ends.times {
    invariant levels.size == at + 1 and levels[0] == first and levels[at] == level
    invariant are_levels(levels, rate, burst, ends)

    weight = ends.totals[at + 1] - ends.totals[at]
    missing = min(level.missing_at(rate, end) + weight * per, burst * per)
    level = Level { time: max(level.time, end), missing }
    levels.push(level)
  }

  Bucket { rate, burst, load, levels }
}

// The most tokens that it could have lacked at `time`, counting part of one as a whole.
pub fn Bucket.in_use(self, time: Moment) -> Weight {
  claim @lacks_at_most(result, time.micros()) and @could_lack(result, time.micros())

  ended = @load.ends.count_before(time)
  per = i128(@rate.per.micros())
  earlier = (@levels[ended].missing_at(@rate, time) + per - 1) / per
  Weight(min(earlier + @load.starts.weight_through(time) - @load.ends.totals[ended], @burst))
}

pub spec fn Bucket.start(self) -> Int { @levels[0].time.micros() }

// It was empty through this moment, or if there's none, it was full at the start of time.
pub spec fn Bucket.was_emptied(self, emptied: Moment?) -> Bool {
  if emptied is some(time) {
    @start() == time.micros() and @levels[0].missing == @full()
  } else {
    @start() == first_micros and @levels[0].missing == 0
  }
}

pub spec fn Bucket.lacks_at_most(self, tokens: Int, micros: Int) -> Bool {
  tokens >= @burst or @most_missing(micros) <= @parts(tokens)
}

pub spec fn Bucket.could_lack(self, tokens: Int, micros: Int) -> Bool {
  tokens <= @burst and @parts(tokens - 1) < @most_missing(micros)
}
