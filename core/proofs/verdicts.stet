// A verdict on the members that could have come while a limit was in force is one on the whole
// pool.
part of verdicts

pub proof fn same_verdict(
  verdict: Verdict,
  members: [Size],
  pool: Pool,
  rule: Rule,
  coverage: Coverage,
) {
  require stand_for(members, pool), is_verdict_on(verdict, pool.only(members), rule, coverage)
  claim is_verdict_on(verdict, pool, rule, coverage)

  absent_members_add_nothing(members, pool)
  same_violations(verdict.violations, members, pool, rule)
  same_peak(verdict.peak, members, pool, rule)
  same_refusals(verdict.justifiable_refusals, members, pool, rule, coverage)
}

// In any period, wherever the times fall, the limit counts as much of these members as of them all.
spec fn count_the_same(members: [Size], pool: Pool) -> Bool {
  every times: List<Int> {
    every from: Int {
      every to: Int {
        if is_placement(pool.log, times) {
          admitted_weight(pool.only(members), times, from, to)
            == admitted_weight(pool, times, from, to)
        }
      }
    }
  }
}

pub proof fn absent_members_add_nothing(members: [Size], pool: Pool) {
  require stand_for(members, pool)
  decreases pool.members.size
  claim countable_weight(pool.only(members)) == countable_weight(pool)
  claim count_the_same(members, pool)
  claim every from: Int {
    every to: Int {
      possible_weight(pool.only(members), from, to) == possible_weight(pool, from, to)
    }
  }

  if pool.members.is_empty() { return }
  last = pool.members.size - 1
  earlier = pool.only(pool.members[..last])
  if members.last() == pool.members[last] {
    absent_members_add_nothing(members[..members.size - 1], earlier)
  } else {
    absent_members_add_nothing(members, earlier)
  }
}

proof fn same_violations(violations: [Violation], members: [Size], pool: Pool, rule: Rule) {
  require stand_for(members, pool), count_the_same(members, pool)
  require every violation in violations { is_sound(violation, pool.only(members), rule) }
  require report_every_period(violations, pool.only(members), rule)
  claim every violation in violations { is_sound(violation, pool, rule) }
  claim report_every_period(violations, pool, rule)
}

proof fn same_peak(peak: Peak?, members: [Size], pool: Pool, rule: Rule) {
  require stand_for(members, pool), count_the_same(members, pool)
  require measures_pool(peak, pool.only(members), rule)
  claim measures_pool(peak, pool, rule)

  prove every other: Rule {
    is_always_obeyed(pool.only(members), other) == is_always_obeyed(pool, other)
  }

  prove every other: Rule {
    always_break(pool.only(members), other) == always_break(pool, other)
  }
}

proof fn same_refusals(
  listed: [Size],
  members: [Size],
  pool: Pool,
  rule: Rule,
  coverage: Coverage,
) {
  require stand_for(members, pool), excuses_pool(listed, pool.only(members), rule, coverage)
  require every at in listed {
    needs_no_debt(pool.only(members), rule, at, coverage)
      and outweighs_first_allowance(pool.only(members), rule, at, coverage)
  }

  claim excuses_pool(listed, pool, rule, coverage)
  claim every at in listed {
    needs_no_debt(pool, rule, at, coverage) and outweighs_first_allowance(pool, rule, at, coverage)
  }

  absent_members_add_nothing(members, pool)
  prove every at in pool.members {
    if surely_had_room(pool.only(members), rule, at, coverage)
        or not could_be_during(pool.log[at].time, pool.in_force) {
      surely_had_room(pool, rule, at, coverage)
    }
  } by {
    if could_be_during(pool.log[at].time, pool.in_force) {
      same_room(members, pool, rule, at, coverage)
    }
  }
}

proof fn same_room(members: [Size], pool: Pool, rule: Rule, at: Int, coverage: Coverage) {
  require count_the_same(members, pool), surely_had_room(pool.only(members), rule, at, coverage)
  claim surely_had_room(pool, rule, at, coverage)

  if rule is :bucket(rate, burst) {
    // A bucket is played one microsecond at a time, so this is an induction on time.
    prove every times: List<Int> {
      every unlogged: List<Unlogged> {
        if is_placement(pool.log, times) {
          whole = History { pool, times, unlogged }
          History { ..whole, pool: pool.only(members) }.parts_held(rate, burst, times[at])
            == whole.parts_held(rate, burst, times[at])
        }
      }
    } by {
      whole = History { pool, times, unlogged }
      same_parts_held(History { ..whole, pool: pool.only(members) }, whole, rate, burst, times[at])
    }
  } else if coverage is :during(recorded) {
    prove fits_window_or_quota_in_excerpt(pool, rule, at, recorded)
  }
}

proof fn same_parts_held(one: History, other: History, rate: Rate, burst: Weight, now: Int) {
  require every time: Int { one.weight(time, time) == other.weight(time, time) }
  decreases now - first_micros + 1
  claim one.parts_held(rate, burst, now) == other.parts_held(rate, burst, now)

  if now >= first_micros { same_parts_held(one, other, rate, burst, now - 1) }
}
