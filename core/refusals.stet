// Whether a limit had room for a request that was refused.
import ./buckets { BucketUsage }
import ./decisions { Decision }
import ./gauges { Gauge, room_lasts }
import ./maxima { Maxima }
import ./meaning {
  Unlogged, admitted_weight, are_members, is_refusal, could_be_left_out, had_room,
  had_room_in_excerpt, is_in_force, only_counts_during, is_logged, is_placement, is_reset,
  needs_no_inherited_weight, needs_no_old_weight, permits, possible_weight, surely_had_room,
  unlogged_weight,
}
import ./readings { Charge, overlapping_weight, total_weight }
import ./rules { Rule, Weight }
import ./spans { Span }
import ./tallies { TooHeavy }
import ./traffic { charges_cover, weigh_the_same }

// Which admissions a log is known to have. One that's missing could be the reason for a refusal.
pub type Coverage =
  // It has every admission since the limiter started with all of its allowance.
  | complete
  // It has every admission that was made in this span. Other traffic may have used up any limit.
  | during(Span)

// Returns the positions of a pool's refusals that the rule could justify while it was in force,
// given its admissions.
pub fn justifiable_refusals(
  log: [Decision],
  members: [Size],
  rule: Rule,
  in_force: Span,
  charges: [Charge],
  coverage: Coverage,
) -> List<Size> fails TooHeavy {
  proved require charges_cover(charges, log, members, in_force)
    and weigh_the_same(charges, log, members, in_force)
  proved require are_members(members, log)
  claim if fails { total_weight(charges) > Int.max_value() }
  claim if succeeds {
    every at in result { members.has(at) and is_refusal(log, at) }
  }

  claim if succeeds {
    every at in members {
      if at < log.size and log[at].outcome is :refused {
        result.has(at) or surely_had_room(rule, in_force, log, members, at, coverage)
      }
    }
  }

  claim if succeeds {
    every at in result {
      needs_no_old_weight(rule, in_force, log, members, at, coverage)
        and needs_no_inherited_weight(rule, in_force, log, members, at, coverage)
    }
  }

  refusals = members.filter(at => log[at].outcome is :refused and in_force.overlaps(log[at].time))

  // The others came while the limit wasn't in force, so it had no reason to refuse them.
  prove every at in members {
    if not in_force.overlaps(log[at].time) {
      surely_had_room(rule, in_force, log, members, at, coverage)
    }
  }

  if refusals.is_empty() { return [] }

  gaps = Gaps(in_force, coverage)
  if rule is :bucket(rate, burst) {
    bucket = BucketUsage(rate, burst, charges, gaps.before?.to)
    return refusals.filter(at => {
      time = log[at].time.cut_to(in_force)
      log[at].weight > if gaps.overlap(time) { 0 } else { bucket.least_held(time) }
    })
  }

  all_charges = charges + stand_ins(rule, gaps)
  usage = Usage(rule, all_charges)
  var justifiable = List<Size>()
  for done, at in refusals {
    invariant every each in refusals[..done] {
      justifiable.has(each) or surely_had_room(rule, in_force, log, members, each, coverage)
    }

    used = usage.most_during(log[at].time.cut_to(in_force))
    room = rule.capacity() - used
    if log[at].weight > room {
      proof old_weight_is_forgotten(
        usage.gauge, charges, log, members, in_force, at, used, coverage,
      )
      justifiable.push(at)
    } else {
      proof fits_in_room(usage.gauge, all_charges, log, members, in_force, at, room)
      prove if coverage is :during(recorded) {
        (log[at].weight == 0 or only_counts_during(log[at].time, recorded, in_force))
          and had_room_in_excerpt(rule, in_force, log, members, at, recorded)
      } by {
        if coverage is :during(recorded) {
          fits_in_excerpt(
            usage.gauge, charges, all_charges, log, members, in_force, at, room, recorded,
          )
        }
      }
    }
  }

  justifiable
}

// The times before and after an excerpt, on each side where a limit was in force. Traffic that the
// log doesn't have could have used all of the limit then. Nothing lies beyond an open end.
data Gaps { before: Span?, after: Span? }

fn Gaps.new(in_force: Span, coverage: Coverage) -> Gaps {
  :during(recorded) = coverage else return Gaps { before: none, after: none }
  Gaps {
    before: if in_force.from < recorded.from { Span.through(recorded.from - 1us) } else { none },
    after: if recorded.to < in_force.to { Span.since(recorded.to + 1us) } else { none },
  }
}

fn Gaps.overlap(self, time: Span) -> Bool {
  (@before is some(before) and before.overlaps(time))
    or (@after is some(after) and after.overlaps(time))
}

// Stands in for the traffic outside the log, with a charge that fills the limit in each gap.
fn stand_ins(rule: Rule, gaps: Gaps) -> List<Charge> {
  [gaps.before, gaps.after].filter_map(gap => Charge { time: try gap, weight: rule.capacity() })
}

// A gauge, with the capacity that's in use at the start of each of its charges.
type Usage { gauge: Gauge, at_starts: Maxima }
  claim @at_starts.size == @gauge.starts.times.size and every i, start in @gauge.starts.times {
    @gauge.has_room(@gauge.rule.capacity() - @at_starts.at(i), start.micros())
  }
  claim every i, start in @gauge.starts.times {
    @gauge.counts_from_resets(@at_starts.at(i), start, start)
  }

fn Usage.new(rule: Rule, charges: [Charge]) -> Usage fails TooHeavy {
  claim if fails { total_weight(charges) > Int.max_value() }
  claim if succeeds {
    identical(result.gauge.rule, rule) and result.gauge.measures(charges)
  }

  gauge = Gauge(rule, charges)
  at_starts = Maxima(gauge.starts.times.map(time => gauge.read(time).needed))
  Usage { gauge, at_starts }
}

// The most capacity that could have been in use at any moment of the span. An admission at the very
// moment of a refusal is counted, since it may have come first.
fn Usage.most_during(self, span: Span) -> Weight {
  claim every micros in span.from.micros()..span.to.micros() + 1 {
    @gauge.has_room(@gauge.rule.capacity() - result, micros)
  }

  claim @gauge.counts_from_resets(result, span.from, span.to)

  first = @gauge.starts.count_through(span.from)
  last = @gauge.starts.count_through(span.to)
  at_first = @gauge.read(span.from).needed
  most = max(at_first, @at_starts.largest(first, last))
  spec capacity = @gauge.rule.capacity()
  prove every micros in span.from.micros()..span.to.micros() + 1 {
    @gauge.has_room(capacity - most, micros)
  } by {
    started = @gauge.starts.rank(micros + 1)
    prove first <= started <= last
    if started == first {
      room_lasts(@gauge, capacity - at_first, span.from.micros(), capacity - most, micros)
    } else {
      start = @gauge.starts.times[started - 1].micros()
      room_lasts(@gauge, capacity - @at_starts.at(started - 1), start, capacity - most, micros)
    }
  }

  prove every reset: Moment {
    if @gauge.rule is :quota(_, resets) and is_reset(reset, resets) and reset <= span.from {
      most <= @gauge.could_hold(reset.micros(), span.to.micros())
    }
  } by {
    since = @gauge.could_hold(reset.micros(), span.to.micros())
    prove 0 <= at_first <= since
    prove every i in first..last { @at_starts.at(i) <= since } by {
      prove span.from < @gauge.starts.times[i] <= span.to
      prove @at_starts.at(i) <= @gauge.could_hold(reset.micros(), @gauge.starts.times[i].micros())
    }
  }

  most
}

// The stand-ins don't reach into the time that the log covers.
proof fn old_weight_is_forgotten(
  gauge: Gauge,
  charges: [Charge],
  log: [Decision],
  members: [Size],
  in_force: Span,
  at: Int,
  used: Int,
  coverage: Coverage,
) {
  spec all = charges + stand_ins(gauge.rule, Gaps(in_force, coverage))

  require gauge.measures(all), weigh_the_same(charges, log, members, in_force)
  require 0 <= at < log.size, used + log[at].weight > gauge.rule.capacity()
  require in_force.overlaps(log[at].time)
  require gauge.counts_from_resets(
    used,
    max(log[at].time.from, in_force.from),
    min(log[at].time.to, in_force.to),
  )

  claim needs_no_old_weight(gauge.rule, in_force, log, members, at, coverage)
  claim needs_no_inherited_weight(gauge.rule, in_force, log, members, at, coverage)

  last = min(log[at].time.to, in_force.to).micros()
  prove used <= gauge.could_hold(-(1 << 59), last)
  prove possible_weight(log, members, in_force, -(1 << 59), last)
    == possible_weight(log, members, in_force, in_force.from.micros(), last)
}

// Room in the gauge, throughout a decision's span, is room wherever the times fall.
proof fn fits_in_room(
  gauge: Gauge,
  charges: [Charge],
  log: [Decision],
  members: [Size],
  in_force: Span,
  at: Int,
  room: Int,
) {
  require gauge.measures(charges), charges_cover(charges, log, members, in_force)
  require 0 <= at < log.size, log[at].weight <= room
  require every micros in log[at].time.from.micros()..log[at].time.to.micros() + 1 {
    if is_in_force(micros, in_force) { gauge.has_room(room, micros) }
  }

  claim had_room(gauge.rule, in_force, log, members, at)
}

// Beside the log's own charges, there's the rule's whole capacity for any period that reaches
// outside the excerpt while the limit is in force.
spec fn adds_stand_ins(
  all: [Charge],
  charges: [Charge],
  rule: Rule,
  in_force: Span,
  recorded: Span,
) -> Bool {
  every from: Int {
    every to: Int {
      if from <= to
          and is_in_force(from, in_force)
          and is_in_force(to, in_force)
          and (from < recorded.from.micros() or recorded.to.micros() < to) {
        overlapping_weight(all, from, to) >= overlapping_weight(charges, from, to) + rule.capacity()
      }
    }
  }
}

// The stand-in before an excerpt is as heavy as anything that it could have left out.
proof fn fits_in_excerpt(
  gauge: Gauge,
  charges: [Charge],
  all: [Charge],
  log: [Decision],
  members: [Size],
  in_force: Span,
  at: Int,
  room: Int,
  recorded: Span,
) {
  require gauge.measures(all), charges_cover(charges, log, members, in_force)
  require adds_stand_ins(all, charges, gauge.rule, in_force, recorded),
    in_force.overlaps(log[at].time)
  require 0 <= at < log.size,
    log[at].weight <= room,
    had_room(gauge.rule, in_force, log, members, at)
  require every micros in log[at].time.from.micros()..log[at].time.to.micros() + 1 {
    if is_in_force(micros, in_force) { gauge.has_room(room, micros) }
  }

  claim log[at].weight == 0 or only_counts_during(log[at].time, recorded, in_force)
  claim had_room_in_excerpt(gauge.rule, in_force, log, members, at, recorded)

  rule = gauge.rule
  first = max(log[at].time.from, in_force.from).micros()
  last = min(log[at].time.to, in_force.to).micros()
  prove permits(rule, overlapping_weight(all, first, first) + room, first, first)
  prove permits(rule, overlapping_weight(all, last, last) + room, last, last)

  eve = recorded.from.micros() - 1
  prove every times: List<Int> {
    every unlogged: List<Unlogged> {
      every from: Int {
        if is_placement(log, times)
            and could_be_left_out(unlogged, recorded, rule, in_force, log, members, times)
            and recorded.from.micros() <= times[at] <= recorded.to.micros()
            and is_in_force(times[at], in_force)
            and from <= times[at] {
          permits(
            rule,
            admitted_weight(log, members, in_force, times, from, times[at])
              + unlogged_weight(unlogged, in_force, from, times[at])
              + log[at].weight,
            from,
            times[at],
          )
        }
      }
    }
  } by {
    now = times[at]
    is_renewed = rule is :quota(_, resets) and is_reset(recorded.from, resets)
    if from <= eve and in_force.from < recorded.from and not is_renewed {
      since = admitted_weight(log, members, in_force, times, eve + 1, now)
      prove unlogged_weight(unlogged, in_force, from, now)
        == unlogged_weight(unlogged, in_force, from, eve)
      prove admitted_weight(log, members, in_force, times, from, now)
        == admitted_weight(log, members, in_force, times, from, eve) + since
      prove since <= admitted_weight(log, members, in_force, times, eve, now)
      prove permits(rule, overlapping_weight(all, eve, now) + room, eve, now)
      prove permits(rule, rule.capacity() + since + log[at].weight, eve, now)
    }
  }
}
