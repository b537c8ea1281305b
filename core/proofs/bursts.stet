// The lemmas on what a burst shows about a rule.
part of bursts

pub proof fn shows_its_need(
  burst: Burst,
  basis: Basis,
  rule: Rule,
  in_force: Span,
  log: [Decision],
  members: [Size],
) {
  require is_burst_of(burst, basis, rule, in_force, log, members), log.size <= Size.max_items()
  claim if basis is not :overlapping { must_need(burst, rule, in_force, log) }
  claim could_need(burst, rule, in_force, log)

  listed = burst.admissions
  prove every capacity: Weight {
    every times: List<Int> {
      if basis is not :overlapping and capacity < burst.needed and is_placement(log, times) {
        not is_obeyed(rule.with_capacity(capacity), in_force, log, listed, times)
      }
    }
  } by {
    if basis is :alone {
      one_is_too_heavy(rule.with_capacity(capacity), in_force, log, listed, times)
    } else {
      too_heavy_for_span(rule.with_capacity(capacity), in_force, log, listed, times, burst.span)
    }
  }

  // These times put every admission that could be in the span inside it, while the limit is in
  // force.
  from = burst.span.from.micros()
  to = burst.span.to.micros()
  gathered = log.map(
    decision => min(
      max(max(from, in_force.from.micros()), decision.time.from.micros()),
      decision.time.to.micros(),
    )
  )
  prove admitted_weight(log, listed, in_force, gathered, from, to) == burst.weight
  prove every capacity: Weight {
    if capacity < burst.needed {
      not is_obeyed(rule.with_capacity(capacity), in_force, log, listed, gathered)
    }
  } by {
    if basis is :overlapping {
      prove not permits(rule.with_capacity(capacity), burst.weight, from, to)
    }
  }
}

// Whatever some of a pool's admissions break, the whole pool breaks.
pub proof fn the_pool_breaks_too(
  rule: Rule,
  in_force: Span,
  log: [Decision],
  listed: [Size],
  members: [Size],
) {
  require are_members(listed, log),
    are_members(members, log),
    every at in listed { members.has(at) }
  claim if always_break(rule, in_force, log, listed) { always_break(rule, in_force, log, members) }
  claim if could_break(rule, in_force, log, listed) {
    not is_always_obeyed(rule, in_force, log, members)
  }

  prove every times: List<Int> {
    every from: Int {
      every to: Int {
        admitted_weight(log, listed, in_force, times, from, to)
          <= admitted_weight(log, members, in_force, times, from, to)
      }
    }
  } by {
    fewer_weigh_less(log, listed, members, in_force, times, from, to)
  }

  prove every times: List<Int> {
    if is_obeyed(rule, in_force, log, members, times) {
      is_obeyed(rule, in_force, log, listed, times)
    }
  }
}

// Only the listed admissions that count in the period have to be among the members.
pub proof fn fewer_weigh_less(
  log: [Decision],
  listed: [Size],
  members: [Size],
  in_force: Span,
  times: [Int],
  from: Int,
  to: Int,
) {
  require are_members(listed, log), are_members(members, log)
  require every at in listed {
    if at < times.size and from <= times[at] <= to and falls_in(times[at], in_force) {
      members.has(at)
    }
  }

  decreases listed.size + members.size
  claim admitted_weight(log, listed, in_force, times, from, to)
    <= admitted_weight(log, members, in_force, times, from, to)

  if listed.size > 0 and members.size > 0 {
    (i, j) = (listed.size - 1, members.size - 1)
    if listed[i] > members[j] {
      fewer_weigh_less(log, listed[..i], members, in_force, times, from, to)
    } else if listed[i] < members[j] {
      fewer_weigh_less(log, listed, members[..j], in_force, times, from, to)
    } else {
      fewer_weigh_less(log, listed[..i], members[..j], in_force, times, from, to)
    }
  }
}

proof fn one_is_too_heavy(
  rule: Rule,
  in_force: Span,
  log: [Decision],
  listed: [Size],
  times: [Int],
) {
  require is_placement(log, times), listed.size == 1, listed[0] < log.size
  require is_during(log[listed[0]].time, in_force)
  require listed_weight(log, listed) > rule.capacity()
  claim not is_obeyed(rule, in_force, log, listed, times)

  time = times[listed[0]]
  prove not permits(rule, admitted_weight(log, listed, in_force, times, time, time), time, time)
}

proof fn too_heavy_for_span(
  rule: Rule,
  in_force: Span,
  log: [Decision],
  listed: [Size],
  times: [Int],
  span: Span,
) {
  require is_placement(log, times)
  require every at in listed {
    at < log.size and is_during(log[at].time, span) and is_during(log[at].time, in_force)
  }

  require listed_weight(log, listed) > rule.allowance(span)
  claim not is_obeyed(rule, in_force, log, listed, times)

  from = span.from.micros()
  to = span.to.micros()
  prove admitted_weight(log, listed, in_force, times, from, to) == listed_weight(log, listed)
  match rule {
    :window(_) => if is_obeyed(rule, in_force, log, listed, times) {
      windows_add_up(rule, in_force, log, listed, times, from, to)
    }
    :bucket(_, _) => {
      // For a bucket, the whole span is a period that's over the limit.
      prove not permits(rule, admitted_weight(log, listed, in_force, times, from, to), from, to)
    }
    :quota(quota, resets) => if is_obeyed(rule, in_force, log, listed, times) {
      periods_add_up(quota, resets, in_force, log, listed, times, span)
    }
  }
}

// A period holds no more than the windows that cover it do.
proof fn windows_add_up(
  rule: Rule,
  in_force: Span,
  log: [Decision],
  listed: [Size],
  times: [Int],
  from: Int,
  to: Int,
) {
  require rule is :window(_), is_obeyed(rule, in_force, log, listed, times)
  require first_micros <= from <= to <= last_micros
  decreases to - from
  claim admitted_weight(log, listed, in_force, times, from, to)
    <= rule.rate().weight * ((to - from) / rule.rate().per.micros() + 1)

  per = rule.rate().per.micros()
  if to - from >= per {
    windows_add_up(rule, in_force, log, listed, times, from + per, to)
    prove admitted_weight(log, listed, in_force, times, from, to)
      == admitted_weight(log, listed, in_force, times, from, from + per - 1)
        + admitted_weight(log, listed, in_force, times, from + per, to)
  }
}

// A span holds no more than the periods that it reaches into do.
proof fn periods_add_up(
  quota: Weight,
  resets: Resets,
  in_force: Span,
  log: [Decision],
  listed: [Size],
  times: [Int],
  span: Span,
) {
  require is_obeyed(:quota(quota, resets), in_force, log, listed, times)
  decreases span.to.micros() - span.from.micros()
  claim admitted_weight(log, listed, in_force, times, span.from.micros(), span.to.micros())
    <= quota * resets.periods_in(span)

  end = min(resets.period_at(span.from).span.to, span.to)
  (from, to) = (span.from.micros(), span.to.micros())
  prove admitted_weight(log, listed, in_force, times, from, end.micros()) <= quota
  if end < span.to {
    rest = Span { from: end + 1us, to: span.to }
    periods_add_up(quota, resets, in_force, log, listed, times, rest)
    periods_are_in_order(resets, span.from, rest.from)
    prove quota * resets.periods_in(rest) + quota <= quota * resets.periods_in(span)

    // The span's weight is that of its first period, and that of the rest.
    prove admitted_weight(log, listed, in_force, times, from, to)
      == admitted_weight(log, listed, in_force, times, from, end.micros())
        + admitted_weight(log, listed, in_force, times, rest.from.micros(), to)
  }
}
