// What it means to keep a limit. The claims are written in these terms, which are never compiled.
// Moments and lengths of time are in microseconds here. A limit only counts the admissions whose
// times fall in its span, `in_force`.
import time { Date, days_in_month }
import ./calendars { Calendar, Cycle }
import ./decisions { Decision }
import ./refusals { Coverage }
import ./resets { Resets }
import ./rules { Rate, Rule, Weight }
import ./scopes { Scope }
import ./spans { Span, first_micros, last_micros }

// Whether `times` gives each decision a time within its uncertainty.
pub spec fn is_placement(log: [Decision], times: [Int]) -> Bool {
  times.size == log.size and every at in 0..log.size {
    log[at].time.from.micros() <= times[at] <= log[at].time.to.micros()
  }
}

pub spec fn draws_on(decision: Decision, scope: Scope, pool: Str) -> Bool {
  any key in decision.keys { is_in_pool(key, scope, pool) }
}

// Which keys each pool has. This mustn't call the code that sorts keys into pools, since it's what
// that code is held to.
pub spec fn is_in_pool(key: [u8], scope: Scope, pool: [u8]) -> Bool {
  opaque
  match scope {
    :everyone => pool.is_empty()
    :each_key => pool == key
    :key(parent) => pool == parent and is_at_or_under(key, parent)
    :group(parents) => pool.is_empty() and any parent in parents { is_at_or_under(key, parent) }
    :each_under(parent) => is_child(pool, parent) and is_in_branch(key, pool)
  }
}

// How the keys under a parent start. Every key is under "".
pub spec fn stem(parent: [u8]) -> [u8] {
  if parent.is_empty() or parent[parent.size - 1] == '/' { parent } else { parent + ['/'] }
}

pub spec fn is_at_or_under(key: [u8], parent: [u8]) -> Bool {
  key == parent or stem(parent).is_prefix_of(key)
}

// A child's own part of its key has no slash, and may be empty.
pub spec fn is_child(key: [u8], parent: [u8]) -> Bool {
  stem(parent).is_prefix_of(key) and every at in stem(parent).size..key.size { key[at] != '/' }
}

// The key is `top` itself, or goes on from it with a slash.
pub spec fn is_in_branch(key: [u8], top: [u8]) -> Bool {
  top.is_prefix_of(key) and (key.size == top.size or key[top.size] == '/')
}

// The positions of the decisions that draw on a pool, among the first `count`. A proof's lists
// have no limit, so this states the one that a real log has.
pub spec fn pool_members(log: [Decision], scope: Scope, pool: Str, count: Int) -> List<Size> {
  decreases count
  claim every at in result {
    at < count and at < log.size and draws_on(log[at], scope, pool)
  }

  claim every at in 0..min(count, min(log.size, Size.max_items())) {
    if draws_on(log[at], scope, pool) { result.has(at) }
  }

  claim result.strictly_sorted((a, b) => a < b)

  if count <= 0 { return [] }
  earlier = pool_members(log, scope, pool, count - 1)
  if count <= min(log.size, Size.max_items()) and draws_on(log[count - 1], scope, pool) {
    earlier + [count - 1]
  } else {
    earlier
  }
}

pub spec fn members_of(log: [Decision], scope: Scope, pool: Str) -> List<Size> {
  pool_members(log, scope, pool, log.size)
}

// One pool under one limit, apart from the rule, since a pool is measured against many rules.
pub spec data Pool {
  name: Text,
  log: List<Decision>,
  // The positions of the pool's decisions in the log.
  members: List<Size>,
  in_force: Span,
}

// The pool as it would be with just these members.
pub spec fn Pool.only(self, members: [Size]) -> Pool { Pool { ..self, members } }

// All the pools under one limit.
pub spec data Pools { log: List<Decision>, scope: Scope, in_force: Span }

// A scope's pools, under a limit that's always in force.
pub spec fn pools_in(log: [Decision], scope: Scope) -> Pools {
  Pools { log, scope, in_force: Span.all_time() }
}

pub spec fn Pools.named(self, name: Str) -> Pool {
  Pool { name, log: @log, members: members_of(@log, @scope, name), in_force: @in_force }
}

// These are some of a pool's members, and include all that could have come while its limit was in
// force.
pub spec fn stand_for(members: [Size], pool: Pool) -> Bool {
  are_members(members, pool.log)
    and are_members(pool.members, pool.log)
    and (every at in members { pool.members.has(at) })
    and every at in pool.members {
      if could_be_during(pool.log[at].time, pool.in_force) { members.has(at) }
    }
}

// What the limit could count of one of the pools is too much for an Int.
pub spec fn is_too_heavy(pools: Pools) -> Bool {
  any name: Text { countable_weight(pools.named(name)) > Int.max_value() }
}

// The weight that the pool admitted at times `from` through `to`, while the limit was in force.
pub spec fn admitted_weight(pool: Pool, times: [Int], from: Int, to: Int) -> Int {
  Pool { log, members, in_force, .. } = pool
  members.sum(
    at => if at < times.size and from <= times[at] <= to and falls_in(times[at], in_force) {
      weight_at(log, at)
    } else {
      0
    }
  )
}

pub spec fn falls_in(time: Int, span: Span) -> Bool {
  span.from.micros() <= time <= span.to.micros()
}

// The weight of its admissions that must have come at times `from` through `to`.
pub spec fn sure_weight(pool: Pool, from: Int, to: Int) -> Int {
  Pool { log, members, .. } = pool
  members.sum(
    at => if at < log.size
        and from <= log[at].time.from.micros()
        and log[at].time.to.micros() <= to {
      weight_at(log, at)
    } else {
      0
    }
  )
}

// The weight of those that could have come then, while the limit was in force.
pub spec fn possible_weight(pool: Pool, from: Int, to: Int) -> Int {
  Pool { log, members, in_force, .. } = pool
  members.sum(
    at => if at < log.size
        and could_be_during(log[at].time, in_force)
        and max(log[at].time.from, in_force.from).micros() <= to
        and from <= min(log[at].time.to, in_force.to).micros() {
      weight_at(log, at)
    } else {
      0
    }
  )
}

// The weight of those that could have come while the limit was in force.
pub spec fn countable_weight(pool: Pool) -> Int {
  Pool { log, members, in_force, .. } = pool
  members.sum(at => if is_countable(log, at, in_force) { weight_at(log, at) } else { 0 })
}

pub spec fn is_countable(log: [Decision], at: Int, in_force: Span) -> Bool {
  is_admission(log, at) and could_be_during(log[at].time, in_force)
}

pub spec fn is_refusal(log: [Decision], at: Int) -> Bool {
  0 <= at < log.size and log[at].outcome is :refused
}

pub spec fn is_admission(log: [Decision], at: Int) -> Bool {
  0 <= at < log.size and log[at].outcome is :admitted
}

pub spec fn admits_any(pool: Pool) -> Bool {
  any at in pool.members { is_countable(pool.log, at, pool.in_force) }
}

// These are positions in the log, in increasing order.
pub spec fn are_members(positions: [Size], log: [Decision]) -> Bool {
  positions.strictly_sorted((a, b) => a < b) and every at in positions { at < log.size }
}

pub spec fn listed_weight(log: [Decision], positions: [Size]) -> Int {
  positions.sum(at => weight_at(log, at))
}

// A refusal admits no weight.
pub spec fn weight_at(log: [Decision], at: Int) -> Int {
  if 0 <= at < log.size and log[at].outcome is :admitted { log[at].weight } else { 0 }
}

// When the resets come. This mustn't call the code that finds periods, since it's what that code is
// held to.
pub spec fn is_reset(time: Moment, resets: Resets) -> Bool {
  opaque
  match resets.schedule {
    :interval(interval) =>
      (time.micros() - interval.anchor.micros()).floor_mod(interval.length.micros()) == 0
    :calendar(calendar) => starts_a_reset_day(time, calendar)
  }
}

pub spec fn starts_a_reset_day(time: Moment, calendar: Calendar) -> Bool {
  opaque
  any date: Date {
    is_reset_day(date, calendar.cycle) and calendar.zone.start_of_day(date) == time
  }
}

pub spec fn is_reset_day(date: Date, cycle: Cycle) -> Bool {
  1 <= date.year <= 9998
    and if cycle is :monthly(day) { date.day == min(day, days_in_month(date.year, date.month)) }
}

// The span runs from one reset to just before the next, or else to an end of time.
pub spec fn is_period(span: Span, resets: Resets) -> Bool {
  (span.from.micros() == first_micros or is_reset(span.from, resets))
    and (span.to.micros() == last_micros or is_reset(span.to + 1us, resets))
    and not is_reset_between(resets, span.from.micros(), span.to.micros())
}

// Whether the microseconds `from` and `to` are in different periods.
pub spec fn is_reset_between(resets: Resets, from: Int, to: Int) -> Bool {
  any time: Moment { from < time.micros() <= to and is_reset(time, resets) }
}

// Whether a rule lets this weight through at the microseconds `from` through `to`.
pub spec fn permits(rule: Rule, weight: Int, from: Int, to: Int) -> Bool {
  length = to - from
  match rule {
    :window(rate) => length >= rate.per.micros() or weight <= rate.weight
    :bucket(rate, burst) => (weight - burst) * rate.per.micros() <= rate.weight * length
    :quota(quota, resets) => is_reset_between(resets, from, to) or weight <= quota
  }
}

// Whether the pool kept to the rule in every period.
pub spec fn is_obeyed(pool: Pool, rule: Rule, times: [Int]) -> Bool {
  every from: Int {
    every to: Int {
      if from <= to {
        permits(rule, admitted_weight(pool, times, from, to), from, to)
      }
    }
  }
}

// Whether a window or a quota had room for the decision at `at`, after what the pool admitted,
// wherever the times fall. A limit that isn't in force has room for anything.
pub spec fn fits_window_or_quota(pool: Pool, rule: Rule, at: Int) -> Bool {
  opaque
  Pool { log, in_force, .. } = pool
  0 <= at < log.size and every times: List<Int> {
    every from: Int {
      if is_placement(log, times) and falls_in(times[at], in_force) and from <= times[at] {
        permits(
          rule,
          admitted_weight(pool, times, from, times[at]) + log[at].weight,
          from,
          times[at],
        )
      }
    }
  }
}

// Whether the rule had room for the decision at `at`, even after any admissions that the log leaves
// out. Nothing is known of the traffic outside an excerpt, so only a weight of 0 can have room
// there while the limit is in force.
pub spec fn surely_had_room(pool: Pool, rule: Rule, at: Int, coverage: Coverage) -> Bool {
  opaque
  if rule is :bucket(rate, burst) { return fits_bucket(pool, rate, burst, at, coverage) }

  0 <= at < pool.log.size
    and fits_window_or_quota(pool, rule, at)
    and if coverage is :during(recorded) {
      (pool.log[at].weight == 0 or only_counts_during(pool.log[at].time, recorded, pool.in_force))
        and fits_window_or_quota_in_excerpt(pool, rule, at, recorded)
    }
}

// The decision at `at` could have lacked room even without the weight from before an earlier
// moment, if a quota reset then, or if that weight only left a bucket empty. That's only asked
// where the log is known to have every admission since the moment.
pub spec fn needs_no_debt(pool: Pool, rule: Rule, at: Int, coverage: Coverage) -> Bool {
  opaque
  if not 0 <= at < pool.log.size { return false }
  Decision { time, weight, .. } = pool.log[at]
  (if rule is :bucket(_, _) { weight > 0 }) and every since: Moment {
    if since <= time.from and is_logged(since, time.to, coverage) {
      wanted = possible_weight(pool, since.micros(), time.to.micros()) + weight
      match rule {
        :window(_) => true
        :bucket(rate, burst) => wanted > burst
          or wanted * rate.per.micros() > rate.weight * (time.from.micros() - since.micros())
        :quota(quota, resets) => if is_reset(since, resets) { wanted > quota }
      }
    }
  }
}

// The decision at `at` could have come while the limit was in force, and could have lacked room
// even if the limit started with its whole allowance. The latter is only asked where the log is
// known to have every admission since that start.
pub spec fn outweighs_first_allowance(pool: Pool, rule: Rule, at: Int, coverage: Coverage) -> Bool {
  opaque
  Pool { log, in_force, .. } = pool
  if not 0 <= at < log.size { return false }
  latest = min(log[at].time.to, in_force.to)
  since_start = possible_weight(pool, in_force.from.micros(), latest.micros())
  could_be_during(log[at].time, in_force)
    and if is_logged(in_force.from, latest, coverage) {
      since_start + log[at].weight > rule.capacity()
    }
}

// The log has every admission at `from` through `to`.
pub spec fn is_logged(from: Moment, to: Moment, coverage: Coverage) -> Bool {
  if coverage is :during(recorded) { recorded.from <= from and to <= recorded.to }
}

pub spec fn is_during(time: Span, period: Span) -> Bool {
  period.from <= time.from and time.to <= period.to
}

pub spec fn could_be_during(time: Span, period: Span) -> Bool {
  period.from <= time.to and time.from <= period.to
}

// Some moment of `time` is in the period while the limit is in force.
pub spec fn could_count_during(time: Span, period: Span, in_force: Span) -> Bool {
  max(max(time.from, in_force.from), period.from) <= min(min(time.to, in_force.to), period.to)
}

// Each moment of `time` at which the limit is in force is in the period.
pub spec fn only_counts_during(time: Span, period: Span, in_force: Span) -> Bool {
  if could_be_during(time, in_force) {
    period.from <= max(time.from, in_force.from) and min(time.to, in_force.to) <= period.to
  }
}

// An admission that isn't in the log.
pub data Unlogged { time: Moment, weight: Weight }

pub spec fn unlogged_weight(unlogged: [Unlogged], in_force: Span, from: Int, to: Int) -> Int {
  unlogged.sum(
    each => if from <= each.time.micros() <= to and falls_in(each.time.micros(), in_force) {
      each.weight
    } else {
      0
    }
  )
}

// Whether a log with this coverage could have left out these admissions.
pub spec fn could_be_left_out(unlogged: [Unlogged], coverage: Coverage) -> Bool {
  every each in unlogged { not is_logged(each.time, each.time, coverage) }
}

// One way that a pool's traffic could really have gone.
pub spec data History { pool: Pool, times: List<Int>, unlogged: List<Unlogged> }

// The weight that the limit counted at times `from` through `to`.
pub spec fn History.weight(self, from: Int, to: Int) -> Int {
  admitted_weight(@pool, @times, from, to) + unlogged_weight(@unlogged, @pool.in_force, from, to)
}

// What a bucket holds after the admissions at `now`, in parts of a token, of which `rate.weight`
// come back each microsecond. It starts full, and stops at empty.
pub spec fn History.parts_held(self, rate: Rate, burst: Weight, now: Int) -> Int {
  decreases now - first_micros + 1
  claim 0 <= result <= burst * rate.per.micros()

  full = burst * rate.per.micros()
  if now < first_micros { return full }
  refilled = min(@parts_held(rate, burst, now - 1) + rate.weight, full)
  refilled - min(@weight(now, now) * rate.per.micros(), refilled)
}

// Whether a bucket held the weight of the decision at `at`, wherever the times fall, and whatever
// the log leaves out.
pub spec fn fits_bucket(
  pool: Pool,
  rate: Rate,
  burst: Weight,
  at: Int,
  coverage: Coverage,
) -> Bool {
  opaque
  0 <= at < pool.log.size and every times: List<Int> {
    every unlogged: List<Unlogged> {
      if is_placement(pool.log, times)
          and could_be_left_out(unlogged, coverage)
          and falls_in(times[at], pool.in_force) {
        history = History { pool, times, unlogged }
        history.parts_held(rate, burst, times[at]) >= pool.log[at].weight * rate.per.micros()
      }
    }
  }
}

// A window or a quota wasn't already overdrawn when an excerpt began, as a quota can't be if it
// resets just then.
pub spec fn History.starts_within(self, rule: Rule, recorded: Span) -> Bool {
  eve = recorded.from.micros() - 1
  (rule is :quota(_, resets) and is_reset(recorded.from, resets)) or every from: Int {
    if from <= eve { permits(rule, @weight(from, eve), from, eve) }
  }
}

// If the decision at `at` came during the excerpt, it had room whatever the excerpt left out. For a
// weight of 0, that's only if the limit wasn't left overdrawn.
pub spec fn fits_window_or_quota_in_excerpt(
  pool: Pool,
  rule: Rule,
  at: Int,
  recorded: Span,
) -> Bool {
  opaque
  0 <= at < pool.log.size and every times: List<Int> {
    every unlogged: List<Unlogged> {
      every from: Int {
        history = History { pool, times, unlogged }
        if is_placement(pool.log, times)
            and could_be_left_out(unlogged, :during(recorded))
            and (pool.log[at].weight > 0 or history.starts_within(rule, recorded))
            and recorded.from.micros() <= times[at] <= recorded.to.micros()
            and falls_in(times[at], pool.in_force)
            and from <= times[at] {
          permits(rule, history.weight(from, times[at]) + pool.log[at].weight, from, times[at])
        }
      }
    }
  }
}

pub spec fn is_always_obeyed(pool: Pool, rule: Rule) -> Bool {
  opaque
  every times: List<Int> {
    if is_placement(pool.log, times) { is_obeyed(pool, rule, times) }
  }
}

// The pool kept to the rule in the period `from` through `to`, wherever the times fall.
pub spec fn is_kept_during(pool: Pool, rule: Rule, from: Int, to: Int) -> Bool {
  every times: List<Int> {
    if is_placement(pool.log, times) {
      permits(rule, admitted_weight(pool, times, from, to), from, to)
    }
  }
}

// The pool's admissions break the rule, wherever their times fall.
pub spec fn always_break(pool: Pool, rule: Rule) -> Bool {
  opaque
  every times: List<Int> {
    if is_placement(pool.log, times) { not is_obeyed(pool, rule, times) }
  }
}

// Their times could fall so that they break it.
pub spec fn could_break(pool: Pool, rule: Rule) -> Bool {
  opaque
  any times: List<Int> {
    is_placement(pool.log, times) and not is_obeyed(pool, rule, times)
  }
}

// Every pool obeyed the rule with this capacity, wherever the times fall, and no less would do.
pub spec fn is_tightest(least: Int, pools: Pools, rule: Rule) -> Bool {
  opaque
  least >= 0 and every capacity: Weight {
    if capacity >= least {
      every name: Text {
        is_always_obeyed(pools.named(name), rule.with_capacity(capacity))
      }
    } else {
      any name: Text {
        not is_always_obeyed(pools.named(name), rule.with_capacity(capacity))
      }
    }
  }
}
