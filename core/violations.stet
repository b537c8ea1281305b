// Turns the readings that are over a limit into violations.
//
// A long overload has a reading at each admission. Listing the admissions of them all would take
// quadratic space, so readings that run together make one violation, which lists the worst.
part proofs/violations

import ./bursts {
  Basis, Burst, could_lie_in_span, counts, fewer_weigh_less, lies_in_span, list_burst,
  lists_admissions, shows_its_need,
}
import ./meaning {
  Pool, admitted_weight, always_break, are_members, could_be_during, could_break, countable_weight,
  is_during, is_kept_during, is_placement,
}
import ./readings { Charge, Reading }
import ./rules { Rule, Weight }
import ./searches { Survey, bound_every_period, certain_searches, keeps_its_bound }
import ./spans { Span }
import ./tallies { TooHeavy }
import ./traffic { Traffic, charges_cover }

pub type Certainty =
  // The limit was broken wherever the times fall.
  | definite
  // The times could fall so that the limit was broken.
  | possible

pub data Violation {
  pool: Text,
  certainty: Certainty,
  // The whole episode, which may hold many bursts that were over the limit.
  period: Span,
  // The worst of them. Its admissions all must lie in its span if the violation is definite, and
  // all may if it's possible.
  burst: Burst,
  // The most that the limit allows of that burst, which is less than its weight.
  allowed: Weight,
}

data Episode { period: Span, worst: Reading }

// Returns one pool's violations, given its traffic and the survey of that.
//
// A search gives only the worst period that ends at each moment, which may reach back into a
// violation that's already reported, and stand for other bursts that don't. So the admissions
// that a violation accounts for are set aside, and the later searches look at the rest.
pub fn find_violations(take traffic: Traffic, rule: Rule, take survey: Survey) -> List<Violation>
    fails TooHeavy {
  spec pool = (old traffic).pool()

  proved require survey.is_of(traffic.charges, rule)
  claim if fails { countable_weight(pool) > Int.max_value() }

  claim if succeeds {
    every violation in result {
      violation.pool == pool.name and is_sound(violation, pool, rule)
    }
  }

  claim if succeeds { report_every_period(result, pool, rule) }

  Traffic { name, log, members, in_force, .. } = traffic
  var violations = List<Violation>(), rest = copy members
  for search in certain_searches {
    invariant traffic.name == name
      and traffic.log == log
      and traffic.members == rest
      and traffic.in_force == in_force
    invariant survey.is_of(traffic.charges, rule)
    invariant countable_weight(pool.only(rest)) <= countable_weight(pool)
    invariant every at in rest { members.has(at) }
    invariant every violation in violations {
      violation.pool == name and is_sound(violation, pool, rule)
    }

    // This is why the last search only has to cover the rest.
    invariant every at in members {
      rest.has(at) or is_accounted_for(log[at].time, in_force, violations)
    }

    definite = violations_in(survey.readings(search), search.basis, traffic, rule)
    if definite.is_empty() { continue }
    rest = members_left(definite, search.basis, traffic, rule)
    violations.append(definite)
    traffic = Traffic(name, log, rest, in_force)
    survey = Survey(traffic, rule)
  }

  possible = violations_in(survey.possible, :overlapping, traffic, rule)
  proof the_rest_is_enough(violations, possible, rest, pool, rule)
  violations + possible
}

fn violations_in(
  readings: [Reading],
  basis: Basis,
  traffic: Traffic,
  rule: Rule,
) -> List<Violation> {
  spec pool = traffic.pool()

  proved require every reading in readings { counts(reading, basis, rule, traffic.charges) }

  claim are_in_turn(result)
  claim every violation in result {
    violation.pool == pool.name and is_sound(violation, pool, rule)
  }

  claim if basis is :overlapping and bound_every_period(readings, rule, traffic.charges) {
    report_every_period(result, pool, rule)
  }

  excesses = readings.filter(reading => reading.needed > rule.capacity())
  found = episodes(excesses, certainty_of(basis), traffic)
  var violations = List<Violation>()
  for done, episode in found {
    invariant violations.size == done and every at, violation in violations {
      violation.period == found[at].period
        and violation.pool == pool.name
        and is_sound(violation, pool, rule)
    }

    violations.push(violation_in(episode, basis, traffic, rule))
  }

  prove if basis is :overlapping and bound_every_period(readings, rule, traffic.charges) {
    report_every_period(violations, pool, rule)
  } by {
    prove every reading in readings {
      if reading.needed > rule.capacity() {
        any violation in violations { takes_in(violation.period, reading, traffic.charges) }
      }
    }

    every_period_is_reported(violations, readings, traffic.charges, pool, rule)
  }

  violations
}

fn certainty_of(basis: Basis) -> Certainty {
  if basis is :overlapping { :possible } else { :definite }
}

fn violation_in(episode: Episode, basis: Basis, traffic: Traffic, rule: Rule) -> Violation {
  proved require counts(episode.worst, basis, rule, traffic.charges)
  proved require episode.worst.needed > rule.capacity()
    and is_during(episode.worst.span, episode.period)
  claim result.pool == traffic.name and result.period == episode.period
  claim is_sound(result, traffic.pool(), rule)

  burst = list_burst(traffic, basis, episode.worst)
  proof shows_its_need(burst, basis, traffic.pool(), rule)
  prove identical(rule.with_capacity(rule.capacity()), rule)
  allowed = Weight(allowance_for(rule, burst))
  Violation {
    pool: traffic.name,
    certainty: certainty_of(basis),
    period: episode.period,
    burst,
    allowed,
  }
}

// Leaves out the members that one search's violations account for, and those that the limit can't
// count.
fn members_left(violations: [Violation], basis: Basis, traffic: Traffic, rule: Rule) -> List<Size> {
  spec pool = traffic.pool()

  proved require are_in_turn(violations)
  claim are_members(result, pool.log) and every at in result { pool.members.has(at) }
  claim countable_weight(pool.only(result)) <= countable_weight(pool)
  claim every at in pool.members {
    result.has(at) or is_accounted_for(pool.log[at].time, pool.in_force, violations)
  }

  Traffic { log, members, in_force, .. } = traffic
  var left = List<Size>()
  for done, at in members {
    invariant countable_weight(pool.only(left)) <= countable_weight(pool.only(members[..done]))

    if not in_force.overlaps(log[at].time) { continue }
    time = log[at].time.cut_to(in_force)

    // The period of one heavy admission is only its uncertainty, and says nothing of the others.
    is_of_this_kind = basis is not :alone or log[at].weight > rule.capacity()
    if not (is_of_this_kind and lies_in_any(time, violations)) { left.push(at) }
  }

  left
}

fn lies_in_any(time: Span, violations: [Violation]) -> Bool {
  proved require are_in_turn(violations)
  claim result == is_set_aside(time, violations)

  next = violations.partition_point(violation => violation.period.to < time.to)
  violations.get(next) is some(violation) and violation.period.contains(time)
}

// Joins the readings that could count the same admission.
fn episodes(take readings: List<Reading>, certainty: Certainty, traffic: Traffic) -> List<Episode> {
  proved require if certainty is :possible {
    every reading in readings {
      any charge in traffic.charges { charge.time.from <= reading.span.to }
    }
  }

  claim every j in 0..result.size {
    every i in 0..j { result[i].period.to < result[j].period.from }
  }

  claim every episode in result {
    (old readings).has(episode.worst) and is_during(episode.worst.span, episode.period)
  }

  claim if certainty is :possible {
    every reading in old readings {
      any episode in result { takes_in(episode.period, reading, traffic.charges) }
    }
  }

  readings.sort_by_int(reading => reading.span.from.micros())
  var found = List<Episode>()
  for done, reading in readings {
    invariant every episode in found {
      readings[..done].has(episode.worst) and is_during(episode.worst.span, episode.period)
    }

    invariant if certainty is :possible {
      every each in readings[..done] {
        any episode in found { takes_in(episode.period, each, traffic.charges) }
      }
    }

    to = match certainty {
      :definite => reading.span.to
      :possible => max(reading.span.to, traffic.reach(reading.span.to))
    }

    if edit found.last() is some(last) and reading.span.from <= last.period.to {
      last.period = Span { from: last.period.from, to: max(last.period.to, to) }
      if reading.needed > last.worst.needed { last.worst = reading }
    } else {
      found.push(Episode { period: Span { from: reading.span.from, to }, worst: reading })
    }
  }

  found
}

// One admission happens at one instant, however long its span is.
fn allowance_for(rule: Rule, burst: Burst) -> i128 {
  if burst.admissions.size == 1 { rule.capacity() } else { rule.allowance(burst.span) }
}

// The violation lists admissions of the pool that weigh more than it says is allowed. Their
// times could fall so that they break the rule, and if it's definite, they break it however they
// fall.
pub spec fn is_sound(violation: Violation, pool: Pool, rule: Rule) -> Bool {
  opaque
  burst = violation.burst
  lists_admissions(burst, pool)
    and is_during(burst.span, violation.period)
    and violation.allowed == allowance_for(rule, burst)
    and burst.weight > violation.allowed
    and could_lie_in_span(burst, pool)
    and could_break(pool.only(burst.admissions), rule)
    and if violation.certainty is :definite {
      lies_in_span(burst, pool) and always_break(pool.only(burst.admissions), rule)
    }
}

// Every period in which the pool could have broken the rule overlaps one of its violations.
pub spec fn report_every_period(violations: [Violation], pool: Pool, rule: Rule) -> Bool {
  opaque
  every from: Int {
    every to: Int {
      if from <= to {
        is_accused(pool.name, violations, from, to) or is_kept_during(pool, rule, from, to)
      }
    }
  }
}

spec fn is_accused(pool: Str, violations: [Violation], from: Int, to: Int) -> Bool {
  any violation in violations {
    violation.pool == pool
      and violation.period.from.micros() <= to
      and from <= violation.period.to.micros()
  }
}

spec fn is_set_aside(time: Span, violations: [Violation]) -> Bool {
  any violation in violations { is_during(time, violation.period) }
}

spec fn is_accounted_for(time: Span, in_force: Span, violations: [Violation]) -> Bool {
  if could_be_during(time, in_force) { is_set_aside(time.cut_to(in_force), violations) }
}

// The period lasts until every charge that had started by the reading has ended.
spec fn takes_in(period: Span, reading: Reading, charges: [Charge]) -> Bool {
  period.from <= reading.span.from and every charge in charges {
    if charge.time.from <= reading.span.to { charge.time.to <= period.to }
  }
}

// Each period ends before the next one starts.
spec fn are_in_turn(violations: [Violation]) -> Bool {
  every j in 0..violations.size {
    every i in 0..j { violations[i].period.to < violations[j].period.from }
  }
}
