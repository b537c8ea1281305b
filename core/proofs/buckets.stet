// The terms and lemmas behind a bucket's claims. Amounts are in parts of a token, as in a Level.
part of buckets

spec fn Level.missing_by(self, rate: Rate, micros: Int) -> Int {
  max(@missing - rate.weight * max(micros - @time.micros(), 0), 0)
}

// Each level follows from the last, and nothing is refilled until after the first one's time.
spec fn are_levels(levels: [Level], rate: Rate, burst: Weight, ends: Tally) -> Bool {
  per = rate.per.micros()
  1 <= levels.size <= ends.totals.size
    and levels[0].missing <= burst * per
    and every i in 1..levels.size {
      weight = ends.totals[i] - ends.totals[i - 1]
      levels[i].time == max(levels[0].time, ends.times[i - 1])
        and levels[i].missing == min(
          levels[i - 1].missing_by(rate, ends.times[i - 1].micros()) + weight * per,
          burst * per,
        )
        and if levels[i].time == levels[0].time { levels[i].missing >= levels[0].missing }
    }
}

spec fn Bucket.start(self) -> Int { @levels[0].time.micros() }

spec fn Bucket.full(self) -> Int { @parts(@burst) }

spec fn Bucket.parts(self, weight: Int) -> Int { weight * @rate.per.micros() }

// What the charges that ended before this microsecond leave missing at it.
spec fn Bucket.left_missing(self, micros: Int) -> Int {
  @levels[@load.ends.rank(micros)].missing_by(@rate, micros)
}

// The same, with the charges that end just then.
spec fn Bucket.missing_after(self, micros: Int) -> Int {
  min(
    @left_missing(micros) + @parts(@load.ends.before(micros + 1) - @load.ends.before(micros)),
    @full(),
  )
}

// The same, with all that could have come just then, and with no stop at empty.
spec fn Bucket.most_missing(self, micros: Int) -> Int {
  @left_missing(micros) + @parts(@load.could_hold(micros, micros))
}

spec fn Bucket.lacks_at_most(self, tokens: Int, micros: Int) -> Bool {
  tokens >= @burst or @most_missing(micros) <= @parts(tokens)
}

spec fn Bucket.is_in_use(self, tokens: Int, micros: Int) -> Bool {
  tokens <= @burst and @lacks_at_most(tokens, micros) and @parts(tokens - 1) < @most_missing(micros)
}

// It was empty through this moment, or if there's none, it was full at the start of time.
spec fn Bucket.was_emptied(self, emptied: Moment?) -> Bool {
  if emptied is some(time) {
    @start() == time.micros() and @levels[0].missing == @full()
  } else {
    @start() == first_micros and @levels[0].missing == 0
  }
}

spec fn Bucket.is_made_of(
  self,
  rate: Rate,
  burst: Weight,
  charges: [Charge],
  emptied: Moment?,
) -> Bool {
  @rate == rate and @burst == burst and @was_emptied(emptied) and @load.measures(charges)
}

pub spec fn BucketUsage.is_made_of(
  self,
  rate: Rate,
  burst: Weight,
  charges: [Charge],
  emptied: Moment?,
) -> Bool {
  @bucket.is_made_of(rate, burst, charges, emptied)
}

pub spec fn BucketUsage.start(self) -> Int { @bucket.start() }

pub spec fn BucketUsage.is_least_held(self, held: Int, span: Span) -> Bool {
  opaque
  used = @bucket.burst - held
  used >= 0
    and (every micros in span.from.micros()..span.to.micros() + 1 {
      @bucket.lacks_at_most(used, micros)
    })
    and any micros in span.from.micros()..span.to.micros() + 1 {
      @bucket.parts(used - 1) < @bucket.most_missing(micros)
    }
}

// The charges that end at one microsecond take what they would as one.
proof fn ties_add_up(bucket: Bucket, micros: Int, count: Int) {
  spec first = bucket.load.ends.rank(micros)

  require bucket.start() <= micros, first <= count <= bucket.load.ends.rank(micros + 1)
  decreases count

  claim bucket.levels[count].missing_by(bucket.rate, micros) == min(
    bucket.left_missing(micros)
      + bucket.parts(bucket.load.ends.totals[count] - bucket.load.ends.totals[first]),
    bucket.full(),
  )

  if count > first { ties_add_up(bucket, micros, count - 1) }
}

proof fn refills_each_microsecond(bucket: Bucket, micros: Int) {
  require bucket.start() <= micros
  claim bucket.left_missing(micros + 1) == max(bucket.missing_after(micros) - bucket.rate.weight, 0)

  count = bucket.load.ends.rank(micros + 1)
  ties_add_up(bucket, micros, count)
}

// At worst, nothing that came since `then` has been refilled.
proof fn is_no_lower(bucket: Bucket, then: Int, now: Int) {
  require bucket.start() <= then <= now
  decreases now - then
  claim bucket.left_missing(now)
    <= max(bucket.left_missing(then) - bucket.rate.weight * (now - then), 0)
      + bucket.parts(bucket.load.ends.before(now) - bucket.load.ends.before(then))

  if then < now {
    is_no_lower(bucket, then, now - 1)
    refills_each_microsecond(bucket, now - 1)
  }
}

// It gets no lower while no charge starts.
proof fn only_refills(bucket: Bucket, used: Int, then: Int, more: Int, now: Int) {
  require bucket.lacks_at_most(used, then), used <= more, bucket.start() <= then <= now
  require bucket.load.starts.rank(then + 1) == bucket.load.starts.rank(now + 1)
  claim bucket.lacks_at_most(more, now)

  is_no_lower(bucket, then, now)
}

// Real traffic can only leave more missing at `then` than the charges do by weight that came early,
// which the charges still have to take by `now`.
proof fn later_is_lower(bucket: Bucket, history: History, then: Int, now: Int) {
  spec was_emptied = bucket.levels[0].missing == bucket.full()

  require bucket.start() <= then <= now
  require was_emptied
    or (bucket.start() == first_micros
      and history.weight(bucket.start(), now) <= bucket.load.could_hold(bucket.start(), now))
  require every from in bucket.start() + 1..now + 1 {
    history.weight(from, now) <= bucket.load.could_hold(from, now)
  }

  decreases then - bucket.start()

  claim bucket.full() - history.parts_held(bucket.rate, bucket.burst, then)
    <= bucket.missing_after(then)
      + bucket.parts(bucket.load.could_hold(then + 1, now) - history.weight(then + 1, now))

  // Pruning drops some of these steps, but a release in an importing project needs them.
  prove history.weight(then, now) == history.weight(then, then) + history.weight(then + 1, now)
  prove history.weight(now + 1, now) == 0
  prove bucket.parts(bucket.load.could_hold(then + 1, now) - history.weight(then + 1, now)) >= 0
  prove bucket.parts(bucket.load.ends.before(then + 1) - bucket.load.ends.before(then)) >= 0
  if then > bucket.start() {
    later_is_lower(bucket, history, then - 1, now)
    refills_each_microsecond(bucket, then - 1)
    prove bucket.parts(bucket.load.could_hold(then, now) - history.weight(then, now)) >= 0
  } else if was_emptied {
    prove bucket.left_missing(then) == bucket.full()
  } else {
    prove history.parts_held(bucket.rate, bucket.burst, then - 1) == bucket.full()
  }
}

// No traffic that the charges cover leaves the bucket with less. What came by the time that it was
// `emptied` doesn't matter.
pub proof fn holds_the_least(
  usage: BucketUsage,
  rate: Rate,
  burst: Weight,
  charges: [Charge],
  emptied: Moment?,
  held: Weight,
  span: Span,
  history: History,
  now: Int,
) {
  require usage.is_made_of(rate, burst, charges, emptied), usage.is_least_held(held, span)
  require usage.start() <= span.from.micros() <= now <= span.to.micros()
  require every from: Int {
    if from <= now and (if emptied is some(time) { time.micros() < from }) {
      history.weight(from, now) <= overlapping_weight(charges, from, now)
    }
  }

  claim history.parts_held(rate, burst, now) >= held * rate.per.micros()

  bucket = usage.bucket
  later_is_lower(bucket, history, now, now)
  prove history.weight(now + 1, now) == 0
  prove bucket.lacks_at_most(burst - held, now)
  prove bucket.full() - history.parts_held(rate, burst, now) <= bucket.most_missing(now)
}

// The bucket holds no less than one that was empty at `since`, or than one that was full when it
// started, after all that could have come from then on.
pub proof fn owes_nothing(
  usage: BucketUsage,
  rate: Rate,
  burst: Weight,
  charges: [Charge],
  emptied: Moment?,
  held: Weight,
  span: Span,
  since: Int,
) {
  spec wanted = overlapping_weight(charges, since, span.to.micros()) + held + 1

  require usage.is_made_of(rate, burst, charges, emptied), usage.is_least_held(held, span)
  require usage.start() <= since <= span.from.micros()

  claim wanted > burst or wanted * rate.per.micros() > rate.weight * (span.from.micros() - since)
  claim if emptied is none and since == first_micros { wanted > burst }

  bucket = usage.bucket
  left = max(bucket.left_missing(since) - rate.weight * (span.from.micros() - since), 0)
  taken = overlapping_weight(charges, since, span.to.micros())
  prove every now in span.from.micros()..span.to.micros() + 1 {
    bucket.most_missing(now) <= left + bucket.parts(taken)
  } by {
    is_no_lower(bucket, since, now)
    prove bucket.load.could_hold(since, now) <= taken
    prove bucket.parts(bucket.load.could_hold(since, now)) <= bucket.parts(taken)
    prove rate.weight * (span.from.micros() - since) <= rate.weight * (now - since)
  }
}
