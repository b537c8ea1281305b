// The lemmas behind the claims on refusals.
part of refusals

// A refusal that's justified needs no weight that the limit should have forgotten, and any other
// had room.
spec fn is_judged_rightly(
  is_justified: Bool,
  pool: Pool,
  rule: Rule,
  at: Int,
  coverage: Coverage,
) -> Bool {
  if is_justified {
    needs_no_debt(pool, rule, at, coverage) and outweighs_first_allowance(pool, rule, at, coverage)
  } else {
    surely_had_room(pool, rule, at, coverage)
  }
}

spec fn are_judged(
  refusals: [Size],
  justified: [Size],
  pool: Pool,
  rule: Rule,
  coverage: Coverage,
) -> Bool {
  (every at in justified {
    refusals.has(at) and is_judged_rightly(true, pool, rule, at, coverage)
  })
    and every at in refusals {
      justified.has(at) or is_judged_rightly(false, pool, rule, at, coverage)
    }
}

spec fn could_lack_room(meter: Meter, weight: Weight, time: Span, spent: Spent) -> Bool {
  (weight > 0 or meter is :gauge(_))
    and (spent.overlaps(time) or any now: Moment {
      time.from <= now <= time.to and meter.could_use(meter.capacity() - weight + 1, now)
    })
}

// Where the limit may be spent, only a weight of 0 has room. Under a window or a quota, that's only
// if nothing else is in use.
spec fn has_room_during(meter: Meter, weight: Weight, time: Span, spent: Spent) -> Bool {
  (weight == 0 or not spent.overlaps(time))
    and every micros in time.from.micros()..time.to.micros() + 1 {
      meter.uses_at_most(meter.capacity() - weight, micros)
        and if meter is :gauge(_) and spent.before is some(span) and falls_in(micros, span) {
          meter.uses_at_most(0, micros)
        }
    }
}

proof fn meter_judges_rightly(
  meter: Meter,
  charges: [Charge],
  is_justified: Bool,
  pool: Pool,
  rule: Rule,
  at: Int,
  coverage: Coverage,
) {
  spec spent = Spent(rule, pool.in_force, coverage)

  require meter.is_made_of(rule, charges, spent.before?.to)
  require charges_cover(charges, pool), weigh_the_same(charges, pool)
  require 0 <= at < pool.log.size, pool.in_force.overlaps(pool.log[at].time)
  require if is_justified {
    could_lack_room(meter, pool.log[at].weight, pool.log[at].time.cut_to(pool.in_force), spent)
  } else {
    has_room_during(meter, pool.log[at].weight, pool.log[at].time.cut_to(pool.in_force), spent)
  }

  claim is_judged_rightly(is_justified, pool, rule, at, coverage)

  match meter {
    :gauge(gauge) => if is_justified {
      gauge_forgets(gauge, charges, pool, at, coverage)
    } else {
      fits_in_gauge(gauge, charges, pool, at)
      if coverage is :during(recorded) { fits_in_excerpt(gauge, charges, pool, at, recorded) }
    }
    :bucket(bucket) => if is_justified {
      bucket_forgets(bucket, charges, pool, rule, at, coverage)
    } else {
      fits_in_bucket(bucket, charges, pool, rule, at, coverage)
    }
  }
}

proof fn fits_in_bucket(
  bucket: Bucket,
  charges: [Charge],
  pool: Pool,
  rule: Rule,
  at: Int,
  coverage: Coverage,
) {
  spec spent = Spent(rule, pool.in_force, coverage)

  require Meter.bucket(bucket).is_made_of(rule, charges, spent.before?.to)
  require charges_cover(charges, pool)
  require 0 <= at < pool.log.size, pool.in_force.overlaps(pool.log[at].time)
  require has_room_during(
    :bucket(bucket),
    pool.log[at].weight,
    pool.log[at].time.cut_to(pool.in_force),
    spent,
  )

  claim fits_bucket(pool, bucket.rate, bucket.burst, at, coverage)

  (rate, burst) = (bucket.rate, bucket.burst)
  emptied = spent.before?.to
  prove every times: List<Int> {
    every unlogged: List<Unlogged> {
      if is_placement(pool.log, times)
          and could_be_left_out(unlogged, coverage)
          and falls_in(times[at], pool.in_force) {
        history = History { pool, times, unlogged }
        history.parts_held(rate, burst, times[at]) >= pool.log[at].weight * rate.per.micros()
      }
    }
  } by {
    if not spent.overlaps(pool.log[at].time.cut_to(pool.in_force)) {
      history = History { pool, times, unlogged }
      prove every from: Int {
        if from <= times[at] and (if emptied is some(eve) { eve.micros() < from }) {
          history.weight(from, times[at]) <= bucket.load.could_hold(from, times[at])
        }
      } by {
        prove unlogged_weight(unlogged, pool.in_force, from, times[at]) == 0
      }

      holds_the_least(bucket, emptied, pool.log[at].weight, history, times[at])
    }
  }
}

// Weight from before a moment that the log covers leaves a bucket no worse than empty then.
proof fn bucket_forgets(
  bucket: Bucket,
  charges: [Charge],
  pool: Pool,
  rule: Rule,
  at: Int,
  coverage: Coverage,
) {
  spec spent = Spent(rule, pool.in_force, coverage)

  require Meter.bucket(bucket).is_made_of(rule, charges, spent.before?.to)
  require weigh_the_same(charges, pool)
  require 0 <= at < pool.log.size, pool.in_force.overlaps(pool.log[at].time)
  require could_lack_room(
    :bucket(bucket),
    pool.log[at].weight,
    pool.log[at].time.cut_to(pool.in_force),
    spent,
  )

  claim needs_no_debt(pool, rule, at, coverage)
  claim outweighs_first_allowance(pool, rule, at, coverage)

  (rate, burst) = (bucket.rate, bucket.burst)
  weight = pool.log[at].weight
  time = pool.log[at].time.cut_to(pool.in_force)
  (first, last) = (pool.log[at].time.from.micros(), pool.log[at].time.to.micros())
  prove every since: Moment {
    every now: Moment {
      if since <= pool.log[at].time.from
          and is_logged(since, pool.log[at].time.to, coverage)
          and time.from <= now <= time.to
          and bucket.could_lack(burst - weight + 1, now.micros()) {
        wanted = possible_weight(pool, since.micros(), last) + weight
        wanted > burst or wanted * rate.per.micros() > rate.weight * (first - since.micros())
      }
    }
  } by {
    owes_nothing(bucket, weight, since.micros(), now.micros())
    least = overlapping_weight(charges, since.micros(), now.micros()) + weight
    most = possible_weight(pool, since.micros(), last) + weight
    prove least <= most
    prove least * rate.per.micros() <= most * rate.per.micros()
    prove rate.weight * (first - since.micros()) <= rate.weight * (now.micros() - since.micros())
  }

  prove needs_no_debt(pool, rule, at, coverage)
  if is_logged(pool.in_force.from, time.to, coverage) {
    prove every now: Moment {
      if now <= time.to and bucket.could_lack(burst - weight + 1, now.micros()) {
        overlapping_weight(charges, first_micros, time.to.micros()) + weight > burst
      }
    } by {
      owes_nothing(bucket, weight, first_micros, now.micros())
    }

    prove possible_weight(pool, first_micros, time.to.micros())
      == possible_weight(pool, pool.in_force.from.micros(), time.to.micros())
  }
}

// What an excerpt left out doesn't reach past a reset or a start that the log covers.
proof fn gauge_forgets(gauge: Gauge, charges: [Charge], pool: Pool, at: Int, coverage: Coverage) {
  require gauge.rule is not :bucket(_, _)
  require gauge.load.measures(charges), weigh_the_same(charges, pool)
  require 0 <= at < pool.log.size, pool.in_force.overlaps(pool.log[at].time)
  require could_lack_room(
    :gauge(gauge),
    pool.log[at].weight,
    pool.log[at].time.cut_to(pool.in_force),
    Spent(gauge.rule, pool.in_force, coverage),
  )
  claim needs_no_debt(pool, gauge.rule, at, coverage)
  claim outweighs_first_allowance(pool, gauge.rule, at, coverage)

  time = pool.log[at].time.cut_to(pool.in_force)
  last = time.to.micros()
  if gauge.rule is :quota(quota, resets) {
    prove every since: Moment {
      if is_reset(since, resets)
          and since <= pool.log[at].time.from
          and is_logged(since, pool.log[at].time.to, coverage) {
        possible_weight(pool, since.micros(), pool.log[at].time.to.micros()) + pool.log[at].weight
          > quota
      }
    } by {
      prove gauge.load.could_hold(since.micros(), last) + pool.log[at].weight > quota
    }
  }

  prove gauge.load.starts.before(last + 1) == gauge.load.could_hold(first_micros, last)
}

// Room in the gauge, throughout a decision's span, is room wherever the times fall.
proof fn fits_in_gauge(gauge: Gauge, charges: [Charge], pool: Pool, at: Int) {
  require gauge.load.measures(charges), charges_cover(charges, pool)
  require 0 <= at < pool.log.size
  require every micros in pool.log[at].time.from.micros()..pool.log[at].time.to.micros() + 1 {
    if falls_in(micros, pool.in_force) { gauge.has_room(pool.log[at].weight, micros) }
  }

  claim fits_window_or_quota(pool, gauge.rule, at)
}

// What came before an excerpt only shares a window or a period with a moment that may be spent.
proof fn fits_in_excerpt(gauge: Gauge, charges: [Charge], pool: Pool, at: Int, recorded: Span) {
  require gauge.rule is not :bucket(_, _)
  require gauge.load.measures(charges), charges_cover(charges, pool)
  require 0 <= at < pool.log.size, pool.in_force.overlaps(pool.log[at].time)
  require fits_window_or_quota(pool, gauge.rule, at)
  require has_room_during(
    :gauge(gauge),
    pool.log[at].weight,
    pool.log[at].time.cut_to(pool.in_force),
    Spent(gauge.rule, pool.in_force, :during(recorded)),
  )
  claim pool.log[at].weight == 0 or only_counts_during(pool.log[at].time, recorded, pool.in_force)
  claim fits_window_or_quota_in_excerpt(pool, gauge.rule, at, recorded)

  rule = gauge.rule
  eve = recorded.from.micros() - 1
  prove every times: List<Int> {
    every unlogged: List<Unlogged> {
      every from: Int {
        history = History { pool, times, unlogged }
        if is_placement(pool.log, times)
            and could_be_left_out(unlogged, :during(recorded))
            and (pool.log[at].weight > 0 or history.starts_within(rule, recorded))
            and recorded.from.micros() <= times[at] <= recorded.to.micros()
            and falls_in(times[at], pool.in_force)
            and from <= times[at] {
          permits(rule, history.weight(from, times[at]) + pool.log[at].weight, from, times[at])
        }
      }
    }
  } by {
    now = times[at]
    if from <= eve
        and pool.in_force.from < recorded.from
        and now <= last_full_moment(rule, recorded.from - 1us).micros() {
      // Only a weight of 0 has room here, and only if nothing was admitted since the excerpt began.
      prove admitted_weight(pool, times, from, now) == admitted_weight(pool, times, from, eve)
    }
  }
}
