// The terms and lemmas behind a bucket's claims. Amounts are in parts of a token, as in a Level.
part of buckets

spec fn Level.missing_by(self, rate: Rate, micros: Int) -> Int {
  max(@missing - rate.weight * max(micros - @time.micros(), 0), 0)
}

// Each level follows from the last, and nothing is refilled until after the first one's time.
spec fn are_levels(levels: [Level], rate: Rate, burst: Weight, ends: Tally) -> Bool {
  per = rate.per.micros()
  1 <= levels.size <= ends.totals.size
    and levels[0].missing <= burst * per
    and every i in 1..levels.size {
      weight = ends.totals[i] - ends.totals[i - 1]
      levels[i].time == max(levels[0].time, ends.times[i - 1])
        and levels[i].missing == min(
          levels[i - 1].missing_by(rate, ends.times[i - 1].micros()) + weight * per,
          burst * per,
        )
        and if levels[i].time == levels[0].time { levels[i].missing >= levels[0].missing }
    }
}

spec fn Bucket.full(self) -> Int { @parts(@burst) }

spec fn Bucket.parts(self, weight: Int) -> Int { weight * @rate.per.micros() }

// What the charges that ended before this microsecond leave missing at it.
spec fn Bucket.left_missing(self, micros: Int) -> Int {
  @levels[@load.ends.rank(micros)].missing_by(@rate, micros)
}

// The same, with the charges that end just then.
spec fn Bucket.missing_after(self, micros: Int) -> Int {
  min(
    @left_missing(micros) + @parts(@load.ends.before(micros + 1) - @load.ends.before(micros)),
    @full(),
  )
}

// The same, with all that could have come just then, and with no stop at empty.
spec fn Bucket.most_missing(self, micros: Int) -> Int {
  @left_missing(micros) + @parts(@load.could_hold(micros, micros))
}

// The charges that end at one microsecond take what they would as one.
proof fn ties_add_up(bucket: Bucket, micros: Int, count: Int) {
  spec first = bucket.load.ends.rank(micros)

  require bucket.start() <= micros, first <= count <= bucket.load.ends.rank(micros + 1)
  decreases count

  claim bucket.levels[count].missing_by(bucket.rate, micros) == min(
    bucket.left_missing(micros)
      + bucket.parts(bucket.load.ends.totals[count] - bucket.load.ends.totals[first]),
    bucket.full(),
  )

  if count > first { ties_add_up(bucket, micros, count - 1) }
}

proof fn refills_each_microsecond(bucket: Bucket, micros: Int) {
  require bucket.start() <= micros
  claim bucket.left_missing(micros + 1) == max(bucket.missing_after(micros) - bucket.rate.weight, 0)

  count = bucket.load.ends.rank(micros + 1)
  ties_add_up(bucket, micros, count)
}

// At worst, nothing that came since `then` has been refilled.
proof fn is_no_lower(bucket: Bucket, then: Int, now: Int) {
  require bucket.start() <= then <= now
  decreases now - then
  claim bucket.left_missing(now)
    <= max(bucket.left_missing(then) - bucket.rate.weight * (now - then), 0)
      + bucket.parts(bucket.load.ends.before(now) - bucket.load.ends.before(then))

  if then < now {
    is_no_lower(bucket, then, now - 1)
    refills_each_microsecond(bucket, now - 1)
  }
}

// It gets no lower while no charge starts.
pub proof fn only_refills(bucket: Bucket, used: Int, then: Int, more: Int, now: Int) {
  require bucket.lacks_at_most(used, then), used <= more, bucket.start() <= then <= now
  require bucket.load.starts.rank(then + 1) == bucket.load.starts.rank(now + 1)
  claim bucket.lacks_at_most(more, now)

  is_no_lower(bucket, then, now)
}

// Real traffic can only leave more missing at `then` than the charges do by weight that came early,
// which the charges still have to take by `now`.
proof fn later_is_lower(bucket: Bucket, history: History, then: Int, now: Int) {
  spec was_emptied = bucket.levels[0].missing == bucket.full()

  require bucket.start() <= then <= now
  require was_emptied
    or (bucket.start() == first_micros
      and history.weight(bucket.start(), now) <= bucket.load.could_hold(bucket.start(), now))
  require every from in bucket.start() + 1..now + 1 {
    history.weight(from, now) <= bucket.load.could_hold(from, now)
  }

  decreases then - bucket.start()

  claim bucket.full() - history.parts_held(bucket.rate, bucket.burst, then)
    <= bucket.missing_after(then)
      + bucket.parts(bucket.load.could_hold(then + 1, now) - history.weight(then + 1, now))

  // Pruning drops some of these steps, but a release in an importing project needs them.
  prove history.weight(then, now) == history.weight(then, then) + history.weight(then + 1, now)
  prove history.weight(now + 1, now) == 0
  prove bucket.parts(bucket.load.could_hold(then + 1, now) - history.weight(then + 1, now)) >= 0
  prove bucket.parts(bucket.load.ends.before(then + 1) - bucket.load.ends.before(then)) >= 0
  if then > bucket.start() {
    later_is_lower(bucket, history, then - 1, now)
    refills_each_microsecond(bucket, then - 1)
    prove bucket.parts(bucket.load.could_hold(then, now) - history.weight(then, now)) >= 0
  } else if was_emptied {
    prove bucket.left_missing(then) == bucket.full()
  } else {
    prove history.parts_held(bucket.rate, bucket.burst, then - 1) == bucket.full()
  }
}

// No traffic that the load covers leaves the bucket with less. What came by the time that it was
// `emptied` doesn't matter.
pub proof fn holds_the_least(
  bucket: Bucket,
  emptied: Moment?,
  held: Weight,
  history: History,
  now: Int,
) {
  require bucket.was_emptied(emptied), bucket.start() <= now
  require bucket.lacks_at_most(bucket.burst - held, now)
  require every from: Int {
    if from <= now and (if emptied is some(time) { time.micros() < from }) {
      history.weight(from, now) <= bucket.load.could_hold(from, now)
    }
  }

  claim history.parts_held(bucket.rate, bucket.burst, now) >= held * bucket.rate.per.micros()

  later_is_lower(bucket, history, now, now)
  prove history.weight(now + 1, now) == 0
  prove bucket.full() - history.parts_held(bucket.rate, bucket.burst, now)
    <= bucket.most_missing(now)
}

// The bucket only lacks room for a weight if one that was empty at `since` would, or one that was
// full when it started, after all that could have come from then on.
pub proof fn owes_nothing(bucket: Bucket, weight: Weight, since: Int, now: Int) {
  spec wanted = bucket.load.could_hold(since, now) + weight

  require bucket.start() <= since <= now, bucket.could_lack(bucket.burst - weight + 1, now)

  claim wanted > bucket.burst
    or wanted * bucket.rate.per.micros() > bucket.rate.weight * (now - since)
  claim if bucket.was_emptied(none) and since == first_micros { wanted > bucket.burst }

  is_no_lower(bucket, since, now)
  left = max(bucket.left_missing(since) - bucket.rate.weight * (now - since), 0)
  prove bucket.most_missing(now) <= left + bucket.parts(bucket.load.could_hold(since, now))
}
