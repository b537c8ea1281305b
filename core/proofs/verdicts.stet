// A verdict on the members that could have come while a limit was in force is one on the whole
// pool.
part of verdicts

// In any period, wherever the times fall, the limit counts the same weight of each list.
spec fn count_the_same(log: [Decision], present: [Size], members: [Size], in_force: Span) -> Bool {
  every times: List<Int> {
    every from: Int {
      every to: Int {
        if is_placement(log, times) {
          admitted_weight(log, present, in_force, times, from, to)
            == admitted_weight(log, members, in_force, times, from, to)
        }
      }
    }
  }
}

proof fn absent_members_add_nothing(
  log: [Decision],
  present: [Size],
  members: [Size],
  in_force: Span,
) {
  require stand_for(present, members, log, in_force)
  decreases members.size
  claim countable_weight(log, present, in_force) == countable_weight(log, members, in_force)
  claim count_the_same(log, present, members, in_force)
  claim every from: Int {
    every to: Int {
      possible_weight(log, present, in_force, from, to)
        == possible_weight(log, members, in_force, from, to)
    }
  }

  if members.is_empty() { return }
  last = members.size - 1
  if present.last() == members[last] {
    absent_members_add_nothing(log, present[..present.size - 1], members[..last], in_force)
  } else {
    absent_members_add_nothing(log, present, members[..last], in_force)
  }
}

proof fn same_violations(
  violations: [Violation],
  pool: Str,
  rule: Rule,
  in_force: Span,
  log: [Decision],
  present: [Size],
  members: [Size],
) {
  require stand_for(present, members, log, in_force),
    count_the_same(log, present, members, in_force)
  require every violation in violations { is_sound(violation, rule, in_force, log, present) }
  require report_every_period(violations, pool, rule, in_force, log, present)
  claim every violation in violations { is_sound(violation, rule, in_force, log, members) }
  claim report_every_period(violations, pool, rule, in_force, log, members)
}

proof fn same_peak(
  peak: Peak?,
  pool: Str,
  rule: Rule,
  in_force: Span,
  log: [Decision],
  present: [Size],
  members: [Size],
) {
  require stand_for(present, members, log, in_force),
    count_the_same(log, present, members, in_force)
  require measures_pool(peak, pool, rule, in_force, log, present)
  claim measures_pool(peak, pool, rule, in_force, log, members)

  prove every other: Rule {
    is_always_obeyed(other, in_force, log, present)
      == is_always_obeyed(other, in_force, log, members)
  }

  prove every other: Rule {
    always_break(other, in_force, log, present) == always_break(other, in_force, log, members)
  }
}

proof fn same_refusals(
  listed: [Size],
  rule: Rule,
  in_force: Span,
  log: [Decision],
  present: [Size],
  members: [Size],
  coverage: Coverage,
) {
  require stand_for(present, members, log, in_force)
  require excuses_pool(listed, rule, in_force, log, present, coverage)
  require every at in listed {
    needs_no_debt(rule, in_force, log, present, at, coverage)
      and outweighs_first_allowance(rule, in_force, log, present, at, coverage)
  }

  claim excuses_pool(listed, rule, in_force, log, members, coverage)
  claim every at in listed {
    needs_no_debt(rule, in_force, log, members, at, coverage)
      and outweighs_first_allowance(rule, in_force, log, members, at, coverage)
  }

  absent_members_add_nothing(log, present, members, in_force)
  prove every at in members {
    if surely_had_room(rule, in_force, log, present, at, coverage)
        or not could_be_during(log[at].time, in_force) {
      surely_had_room(rule, in_force, log, members, at, coverage)
    }
  } by {
    if could_be_during(log[at].time, in_force) {
      same_room(rule, in_force, log, present, members, at, coverage)
    }
  }
}

proof fn same_room(
  rule: Rule,
  in_force: Span,
  log: [Decision],
  present: [Size],
  members: [Size],
  at: Int,
  coverage: Coverage,
) {
  require count_the_same(log, present, members, in_force)
  require surely_had_room(rule, in_force, log, present, at, coverage)
  claim surely_had_room(rule, in_force, log, members, at, coverage)

  if rule is :bucket(rate, burst) {
    // A bucket is played one microsecond at a time, so this is an induction on time.
    prove every times: List<Int> {
      every unlogged: List<Unlogged> {
        if is_placement(log, times) {
          whole = History { in_force, log, positions: members, times, unlogged }
          History { ..whole, positions: present }.parts_held(rate, burst, times[at])
            == whole.parts_held(rate, burst, times[at])
        }
      }
    } by {
      whole = History { in_force, log, positions: members, times, unlogged }
      same_parts_held(History { ..whole, positions: present }, whole, rate, burst, times[at])
    }
  } else if coverage is :during(recorded) {
    prove fits_window_or_quota_in_excerpt(rule, in_force, log, members, at, recorded)
  }
}

proof fn same_parts_held(one: History, other: History, rate: Rate, burst: Weight, now: Int) {
  require every time: Int { one.weight(time, time) == other.weight(time, time) }
  decreases now - first_micros + 1
  claim one.parts_held(rate, burst, now) == other.parts_held(rate, burst, now)

  if now >= first_micros { same_parts_held(one, other, rate, burst, now - 1) }
}
