// The lemmas on what a burst shows about a rule.
part of bursts

pub proof fn shows_its_need(burst: Burst, basis: Basis, pool: Pool, rule: Rule) {
  require is_burst_of(burst, basis, pool, rule), pool.log.size <= Size.max_items()
  claim if basis is not :overlapping { must_need(burst, pool, rule) }
  claim could_need(burst, pool, rule)

  listed = burst.admissions
  prove every capacity: Weight {
    every times: List<Int> {
      if basis is not :overlapping and capacity < burst.needed and is_placement(pool.log, times) {
        not is_obeyed(pool.only(listed), rule.with_capacity(capacity), times)
      }
    }
  } by {
    if basis is :alone {
      one_is_too_heavy(pool.only(listed), rule.with_capacity(capacity), times)
    } else {
      too_heavy_for_span(pool.only(listed), rule.with_capacity(capacity), times, burst.span)
    }
  }

  // These times put every admission that could be in the span inside it, while the limit is in
  // force.
  from = burst.span.from.micros()
  to = burst.span.to.micros()
  gathered = pool.log.map(
    decision => min(
      max(max(from, pool.in_force.from.micros()), decision.time.from.micros()),
      decision.time.to.micros(),
    )
  )
  prove admitted_weight(pool.only(listed), gathered, from, to) == burst.weight
  prove every capacity: Weight {
    if capacity < burst.needed {
      not is_obeyed(pool.only(listed), rule.with_capacity(capacity), gathered)
    }
  } by {
    if basis is :overlapping {
      prove not permits(rule.with_capacity(capacity), burst.weight, from, to)
    }
  }
}

// Whatever some of a pool's admissions break, the whole pool breaks.
pub proof fn the_pool_breaks_too(listed: [Size], pool: Pool, rule: Rule) {
  require are_members(listed, pool.log),
    are_members(pool.members, pool.log),
    every at in listed { pool.members.has(at) }
  claim if always_break(pool.only(listed), rule) { always_break(pool, rule) }
  claim if could_break(pool.only(listed), rule) { not is_always_obeyed(pool, rule) }

  prove every times: List<Int> {
    every from: Int {
      every to: Int {
        admitted_weight(pool.only(listed), times, from, to)
          <= admitted_weight(pool, times, from, to)
      }
    }
  } by {
    fewer_weigh_less(listed, pool, times, from, to)
  }

  prove every times: List<Int> {
    if is_obeyed(pool, rule, times) { is_obeyed(pool.only(listed), rule, times) }
  }
}

// Only the listed admissions that count in the period have to be among the members.
pub proof fn fewer_weigh_less(listed: [Size], pool: Pool, times: [Int], from: Int, to: Int) {
  require are_members(listed, pool.log), are_members(pool.members, pool.log)
  require every at in listed {
    if at < times.size and from <= times[at] <= to and falls_in(times[at], pool.in_force) {
      pool.members.has(at)
    }
  }

  decreases listed.size + pool.members.size
  claim admitted_weight(pool.only(listed), times, from, to)
    <= admitted_weight(pool, times, from, to)

  if listed.size > 0 and pool.members.size > 0 {
    (i, j) = (listed.size - 1, pool.members.size - 1)
    if listed[i] > pool.members[j] {
      fewer_weigh_less(listed[..i], pool, times, from, to)
    } else if listed[i] < pool.members[j] {
      fewer_weigh_less(listed, pool.only(pool.members[..j]), times, from, to)
    } else {
      fewer_weigh_less(listed[..i], pool.only(pool.members[..j]), times, from, to)
    }
  }
}

proof fn one_is_too_heavy(pool: Pool, rule: Rule, times: [Int]) {
  require is_placement(pool.log, times), pool.members.size == 1, pool.members[0] < pool.log.size
  require is_during(pool.log[pool.members[0]].time, pool.in_force)
  require listed_weight(pool.log, pool.members) > rule.capacity()
  claim not is_obeyed(pool, rule, times)

  time = times[pool.members[0]]
  prove not permits(rule, admitted_weight(pool, times, time, time), time, time)
}

proof fn too_heavy_for_span(pool: Pool, rule: Rule, times: [Int], span: Span) {
  require is_placement(pool.log, times)
  require every at in pool.members {
    at < pool.log.size
      and is_during(pool.log[at].time, span)
      and is_during(pool.log[at].time, pool.in_force)
  }

  require listed_weight(pool.log, pool.members) > rule.allowance(span)
  claim not is_obeyed(pool, rule, times)

  from = span.from.micros()
  to = span.to.micros()
  prove admitted_weight(pool, times, from, to) == listed_weight(pool.log, pool.members)
  match rule {
    :window(_) => if is_obeyed(pool, rule, times) { windows_add_up(pool, rule, times, from, to) }
    :bucket(_, _) => {
      // For a bucket, the whole span is a period that's over the limit.
      prove not permits(rule, admitted_weight(pool, times, from, to), from, to)
    }
    :quota(quota, resets) => if is_obeyed(pool, rule, times) {
      periods_add_up(pool, quota, resets, times, span)
    }
  }
}

// A period holds no more than the windows that cover it do.
proof fn windows_add_up(pool: Pool, rule: Rule, times: [Int], from: Int, to: Int) {
  require rule is :window(_), is_obeyed(pool, rule, times)
  require first_micros <= from <= to <= last_micros
  decreases to - from
  claim admitted_weight(pool, times, from, to)
    <= rule.rate().weight * ((to - from) / rule.rate().per.micros() + 1)

  per = rule.rate().per.micros()
  if to - from >= per {
    windows_add_up(pool, rule, times, from + per, to)
    prove admitted_weight(pool, times, from, to)
      == admitted_weight(pool, times, from, from + per - 1)
        + admitted_weight(pool, times, from + per, to)
  }
}

// A span holds no more than the periods that it reaches into do.
proof fn periods_add_up(pool: Pool, quota: Weight, resets: Resets, times: [Int], span: Span) {
  require is_obeyed(pool, :quota(quota, resets), times)
  decreases span.to.micros() - span.from.micros()
  claim admitted_weight(pool, times, span.from.micros(), span.to.micros())
    <= quota * resets.periods_in(span)

  end = min(resets.period_at(span.from).span.to, span.to)
  (from, to) = (span.from.micros(), span.to.micros())
  prove admitted_weight(pool, times, from, end.micros()) <= quota
  if end < span.to {
    rest = Span { from: end + 1us, to: span.to }
    periods_add_up(pool, quota, resets, times, rest)
    periods_are_in_order(resets, span.from, rest.from)
    prove quota * resets.periods_in(rest) + quota <= quota * resets.periods_in(span)

    // The span's weight is that of its first period, and that of the rest.
    prove admitted_weight(pool, times, from, to)
      == admitted_weight(pool, times, from, end.micros())
        + admitted_weight(pool, times, rest.from.micros(), to)
  }
}
