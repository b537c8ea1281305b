// Whether a limit had room for a request that was refused.
part proofs/refusals

import ./buckets { BucketUsage, holds_the_least, owes_nothing }
import ./decisions { Decision }
import ./gauges { Gauge, room_lasts }
import ./loads { Load }
import ./maxima { Maxima }
import ./meaning {
  History, Unlogged, admitted_weight, are_members, is_refusal, could_be_left_out,
  fits_window_or_quota, fits_window_or_quota_in_excerpt, fits_bucket, falls_in, only_counts_during,
  is_logged, is_placement, is_reset, outweighs_first_allowance, needs_no_debt, permits,
  possible_weight, surely_had_room, unlogged_weight,
}
import ./readings { Charge, overlapping_weight, total_weight }
import ./rules { Rule, Weight }
import ./spans { Span, first_micros }
import ./tallies { TooHeavy }
import ./traffic { charges_cover, weigh_the_same }

// Which admissions a log is known to have. One that's missing could be the reason for a refusal.
pub type Coverage =
  // It has every admission since the limiter started with all of its allowance.
  | complete
  // It has every admission that was made in this span. Other traffic may have used up any limit,
  // but there's none beyond an open end.
  | during(Span)

// Returns the positions of a pool's refusals that the rule could justify while it was in force,
// given its admissions.
pub fn justifiable_refusals(
  log: [Decision],
  members: [Size],
  rule: Rule,
  in_force: Span,
  charges: [Charge],
  coverage: Coverage,
) -> List<Size> fails TooHeavy {
  proved require charges_cover(charges, log, members, in_force)
    and weigh_the_same(charges, log, members, in_force)
  proved require are_members(members, log)
  claim if fails { total_weight(charges) > Int.max_value() }
  claim if succeeds {
    every at in result { members.has(at) and is_refusal(log, at) }
  }

  claim if succeeds {
    every at in members {
      if at < log.size and log[at].outcome is :refused {
        result.has(at) or surely_had_room(rule, in_force, log, members, at, coverage)
      }
    }
  }

  claim if succeeds {
    every at in result {
      needs_no_debt(rule, in_force, log, members, at, coverage)
        and outweighs_first_allowance(rule, in_force, log, members, at, coverage)
    }
  }

  refusals = members.filter(at => log[at].outcome is :refused and in_force.overlaps(log[at].time))

  // The others came while the limit wasn't in force, so it had no reason to refuse them.
  prove every at in members {
    if not in_force.overlaps(log[at].time) {
      surely_had_room(rule, in_force, log, members, at, coverage)
    }
  }

  if refusals.is_empty() { return [] }

  spent = Spent(rule, in_force, coverage)
  var justifiable = List<Size>()
  if rule is :bucket(rate, burst) {
    bucket = BucketUsage(rate, burst, charges, spent.before?.to)
    for done, at in refusals {
      invariant are_judged(refusals[..done], justifiable, rule, in_force, log, members, coverage)

      time = log[at].time.cut_to(in_force)
      held = if spent.overlaps(time) { 0 } else { bucket.least_held(time) }
      proof bucket_judges_rightly(bucket, charges, log, members, rule, in_force, at, coverage, held)
      if log[at].weight > held { justifiable.push(at) }
    }
  } else {
    usage = Usage(rule, charges)
    for done, at in refusals {
      invariant are_judged(refusals[..done], justifiable, rule, in_force, log, members, coverage)

      is_justified = usage.justifies(log[at].weight, log[at].time.cut_to(in_force), spent)
      proof gauge_judges_rightly(
        usage.gauge, charges, log, members, in_force, at, coverage, is_justified,
      )
      if is_justified { justifiable.push(at) }
    }
  }

  justifiable
}

// When the traffic that an excerpt left out could be using all of a limit, on each side where the
// limit was in force. Nothing lies beyond an open end.
data Spent { before: Span? = none, after: Span? = none }

fn Spent.new(rule: Rule, in_force: Span, coverage: Coverage) -> Spent {
  :during(recorded) = coverage else return Spent {}
  before = Span.through(last_full_moment(rule, recorded.from - 1us))
  Spent {
    before: if in_force.from < recorded.from { before } else { none },
    after: if recorded.to < in_force.to { Span.since(recorded.to + 1us) } else { none },
  }
}

// A limit that's used up at `time` gets nothing back through this moment.
fn last_full_moment(rule: Rule, time: Moment) -> Moment {
  match rule {
    :window(rate) => time + (rate.per - 1us)
    :bucket(_, _) => time
    :quota(_, resets) => resets.period_at(time).span.to
  }
}

fn Spent.cut_to(self, time: Span) -> Spent {
  Spent { before: shared_part(@before, time), after: shared_part(@after, time) }
}

fn shared_part(side: Span?, time: Span) -> Span? {
  if side is some(span) and span.overlaps(time) { span.cut_to(time) } else { none }
}

fn Spent.overlaps(self, time: Span) -> Bool { @cut_to(time) != Spent {} }

// A gauge, with the capacity that's in use at the start of each of its charges.
type Usage { gauge: Gauge, at_starts: Maxima }
  claim @at_starts.size == @gauge.load.starts.times.size
    and every i, start in @gauge.load.starts.times {
      @gauge.has_room(@gauge.rule.capacity() - @at_starts.at(i), start.micros())
    }
  claim every i, start in @gauge.load.starts.times {
    @gauge.accounts_for(@at_starts.at(i), start, start)
  }

fn Usage.new(rule: Rule, charges: [Charge]) -> Usage fails TooHeavy {
  claim if fails { total_weight(charges) > Int.max_value() }
  claim if succeeds {
    identical(result.gauge.rule, rule) and result.gauge.load.measures(charges)
  }

  gauge = Gauge(rule, Load(charges))
  at_starts = Maxima(gauge.load.starts.times.map(time => gauge.read(time).needed))
  Usage { gauge, at_starts }
}

// Whether a window or a quota could have lacked room for this weight at some moment of `time`. Its
// whole capacity is `spent` at some times, on top of its charges.
fn Usage.justifies(self, weight: Weight, time: Span, spent: Spent) -> Bool {
  claim if result {
    could_lack_room(@gauge, weight, time, spent)
  } else {
    has_room_during(@gauge, weight, time, spent)
  }

  capacity = @gauge.rule.capacity()
  if weight > capacity - @most_during(time) { return true }
  if weight > 0 { return spent.overlaps(time) }

  // A weight of 0 needs the limit to be overdrawn, by one side and a charge, or by both sides.
  Spent { before, after } = spent.cut_to(time)
  (before is some(span) and @most_during(span) > 0)
    or (after is some(span) and @most_during(span) > 0)
    or (capacity > 0 and before is some(early) and after is some(late) and early.overlaps(late))
}

// The most capacity that could have been in use at any moment of the span. An admission at the very
// moment of a refusal is counted, since it may have come first.
fn Usage.most_during(self, span: Span) -> Weight {
  claim every micros in span.from.micros()..span.to.micros() + 1 {
    @gauge.has_room(@gauge.rule.capacity() - result, micros)
  }

  claim @gauge.accounts_for(result, span.from, span.to)

  first = @gauge.load.starts.count_through(span.from)
  last = @gauge.load.starts.count_through(span.to)
  at_first = @gauge.read(span.from).needed
  most = max(at_first, @at_starts.largest(first, last))
  spec capacity = @gauge.rule.capacity()
  prove every micros in span.from.micros()..span.to.micros() + 1 {
    @gauge.has_room(capacity - most, micros)
  } by {
    started = @gauge.load.starts.rank(micros + 1)
    prove first <= started <= last
    if started == first {
      room_lasts(@gauge, capacity - at_first, span.from.micros(), capacity - most, micros)
    } else {
      start = @gauge.load.starts.times[started - 1].micros()
      room_lasts(@gauge, capacity - @at_starts.at(started - 1), start, capacity - most, micros)
    }
  }

  prove every reset: Moment {
    if @gauge.rule is :quota(_, resets) and is_reset(reset, resets) and reset <= span.from {
      most <= @gauge.load.could_hold(reset.micros(), span.to.micros())
    }
  } by {
    since = @gauge.load.could_hold(reset.micros(), span.to.micros())
    prove 0 <= at_first <= since
    prove every i in first..last { @at_starts.at(i) <= since } by {
      prove span.from < @gauge.load.starts.times[i] <= span.to
      prove @at_starts.at(i)
        <= @gauge.load.could_hold(reset.micros(), @gauge.load.starts.times[i].micros())
    }
  }

  most
}
