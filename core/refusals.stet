// Whether a limit had room for a request that was refused.
part proofs/refusals

import ./buckets { Bucket, holds_the_least, owes_nothing }
import ./gauges { Gauge }
import ./meaning {
  History, Pool, Unlogged, admitted_weight, could_be_left_out, falls_in, fits_bucket,
  fits_window_or_quota, fits_window_or_quota_in_excerpt, is_logged, is_placement, is_refusal,
  is_reset, needs_no_debt, only_counts_during, outweighs_first_allowance, permits, possible_weight,
  surely_had_room, unlogged_weight,
}
import ./readings { Charge, overlapping_weight, total_weight }
import ./rules { Rule, Weight }
import ./spans { Span, first_micros }
import ./tallies { TooHeavy }
import ./traffic { Traffic, charges_cover, weigh_the_same }
import ./usages { Meter, Usage }

// Which admissions a log is known to have. One that's missing could be the reason for a refusal.
pub type Coverage =
  // It has every admission since the limiter started with all of its allowance.
  | complete
  // It has every admission that was made in this span. Other traffic may have used up any limit,
  // but there's none beyond an open end.
  | during(Span)

// Returns the positions of a pool's refusals that the rule could justify while it was in force.
pub fn justifiable_refusals(traffic: Traffic, rule: Rule, coverage: Coverage) -> List<Size>
    fails TooHeavy {
  spec pool = traffic.pool()

  claim if fails { total_weight(traffic.charges) > Int.max_value() }
  claim if succeeds {
    every at in result { traffic.members.has(at) and is_refusal(traffic.log, at) }
  }

  claim if succeeds {
    every at in traffic.members {
      if at < traffic.log.size and traffic.log[at].outcome is :refused {
        result.has(at) or surely_had_room(pool, rule, at, coverage)
      }
    }
  }

  claim if succeeds {
    every at in result {
      needs_no_debt(pool, rule, at, coverage)
        and outweighs_first_allowance(pool, rule, at, coverage)
    }
  }

  Traffic { log, members, in_force, charges, .. } = traffic
  refusals = members.filter(at => log[at].outcome is :refused and in_force.overlaps(log[at].time))

  // The others came while the limit wasn't in force, so it had no reason to refuse them.
  prove every at in members {
    if not in_force.overlaps(log[at].time) { surely_had_room(pool, rule, at, coverage) }
  }

  if refusals.is_empty() { return [] }

  spent = Spent(rule, in_force, coverage)
  usage = Usage(rule, charges, emptied: spent.before?.to)
  var justifiable = List<Size>()
  for done, at in refusals {
    invariant are_judged(refusals[..done], justifiable, pool, rule, coverage)

    is_justified = justifies(usage, log[at].weight, log[at].time.cut_to(in_force), spent)
    proof meter_judges_rightly(usage.meter, charges, is_justified, pool, rule, at, coverage)
    if is_justified { justifiable.push(at) }
  }

  justifiable
}

// When the traffic that an excerpt left out could be using all of a limit, on each side where the
// limit was in force. Nothing lies beyond an open end.
data Spent { before: Span? = none, after: Span? = none }

fn Spent.new(rule: Rule, in_force: Span, coverage: Coverage) -> Spent {
  :during(recorded) = coverage else return Spent {}
  before = Span.through(last_full_moment(rule, recorded.from - 1us))
  Spent {
    before: if in_force.from < recorded.from { before } else { none },
    after: if recorded.to < in_force.to { Span.since(recorded.to + 1us) } else { none },
  }
}

// A limit that's used up at `time` gets nothing back through this moment.
fn last_full_moment(rule: Rule, time: Moment) -> Moment {
  match rule {
    :window(rate) => time + (rate.per - 1us)
    :bucket(_, _) => time
    :quota(_, resets) => resets.period_at(time).span.to
  }
}

fn Spent.cut_to(self, time: Span) -> Spent {
  Spent { before: shared_part(@before, time), after: shared_part(@after, time) }
}

fn shared_part(side: Span?, time: Span) -> Span? {
  if side is some(span) and span.overlaps(time) { span.cut_to(time) } else { none }
}

fn Spent.overlaps(self, time: Span) -> Bool { @cut_to(time) != Spent {} }

// Whether a limit could have lacked room for this weight at some moment of `time`. Its whole
// capacity is `spent` at some times, on top of its charges.
fn justifies(usage: Usage, weight: Weight, time: Span, spent: Spent) -> Bool {
  proved require spent.overlaps(time) or usage.meter.has_started(time.from.micros())
  claim if result {
    could_lack_room(usage.meter, weight, time, spent)
  } else {
    has_room_during(usage.meter, weight, time, spent)
  }

  capacity = usage.meter.capacity()
  if weight > 0 {
    return spent.overlaps(time) or weight > capacity - usage.most_during(time)
  }

  // A weight of 0 needs the limit to be overdrawn, which a bucket never is. Another limit can be
  // overdrawn by its charges alone, by one side and a charge, or by both sides.
  if usage.meter is :bucket(_) { return false }
  Spent { before, after } = spent.cut_to(time)
  usage.most_during(time) > capacity
    or (before is some(span) and usage.most_during(span) > 0)
    or (after is some(span) and usage.most_during(span) > 0)
    or (capacity > 0 and before is some(early) and after is some(late) and early.overlaps(late))
}
