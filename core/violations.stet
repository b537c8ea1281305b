// Turns the readings that are over a limit into violations.
//
// A long overload has a reading at each admission. Listing the admissions of them all would take
// quadratic space, so readings that run together make one violation, which lists the worst.
import ./decisions { Decision }
import ./evidence { shows_its_need }
import ./meaning { always_break, could_be_during, could_break, is_during, is_kept_during }
import ./readings { Reading, need_at_most }
import ./rules { Rule, Weight }
import ./spans { Span }
import ./traffic {
  Basis, Burst, Search, Traffic, are_exact, could_lie_in_span, counts, lies_in_span,
  lists_admissions,
}

pub type Certainty =
  // The limit was broken wherever the times fall.
  | definite
  // The times could fall so that the limit was broken.
  | possible

pub data Violation {
  pool: Text,
  certainty: Certainty,
  // The whole episode, which may hold many bursts that were over the limit.
  period: Span,
  // The worst of them. Its admissions all must lie in its span if the violation is definite, and
  // all may if it's possible.
  burst: Burst,
  // The most that the limit allows of that burst, which is less than its weight.
  allowed: Weight,
}

data Episode { period: Span, worst: Reading }

// Returns one pool's violations, in order of time. A reading is left out if an earlier search has
// already reported a violation at that time.
pub fn find_violations(
  pool: Str,
  rule: Rule,
  traffic: Traffic,
  searches: [Search],
) -> List<Violation> {
  proved require are_exact(searches, rule, traffic.charges)
  claim every violation in result { violation.pool == pool }
  claim every violation in result { is_sound(violation, rule, traffic.log, traffic.members) }
  claim if result.is_empty() {
    every search in searches { need_at_most(search.readings, rule.capacity()) }
  }

  var violations = List<Violation>()
  for done, search in searches {
    invariant done == searches.size or are_in_turn(violations)

    certainty = certainty_of(search.basis)
    spec earlier = violations
    found = episodes(new_excesses(search.readings, rule, violations), certainty, traffic)
    prove if certainty is :definite {
      every violation in earlier {
        every episode in found { not could_be_during(episode.period, violation.period) }
      }
    }

    for at, episode in found {
      invariant every violation in violations {
        violation.pool == pool and is_sound(violation, rule, traffic.log, traffic.members)
      }

      invariant violations.size == earlier.size + at and violations[..earlier.size] == earlier
      invariant every i in 0..at { violations[earlier.size + i].period == found[i].period }

      violations.push(violation_in(episode, pool, rule, traffic, search.basis))
    }

    violations.sort_by_int(violation => violation.period.from.micros())
  }

  violations
}

fn certainty_of(basis: Basis) -> Certainty {
  if basis is :overlapping { :possible } else { :definite }
}

fn violation_in(
  episode: Episode,
  pool: Str,
  rule: Rule,
  traffic: Traffic,
  basis: Basis,
) -> Violation {
  proved require counts(episode.worst, basis, rule, traffic.charges)
  proved require episode.worst.needed > rule.capacity()
    and is_during(episode.worst.span, episode.period)
  claim result.pool == pool and result.period == episode.period
  claim is_sound(result, rule, traffic.log, traffic.members)

  burst = traffic.burst(basis, episode.worst)
  proof shows_its_need(burst, basis, rule, traffic.log, traffic.members)
  prove rule.with_capacity(rule.capacity()) == rule
  allowed = Weight(allowance_for(rule, burst))
  Violation { pool, certainty: certainty_of(basis), period: episode.period, burst, allowed }
}

fn new_excesses(readings: [Reading], rule: Rule, violations: [Violation]) -> List<Reading> {
  proved require are_in_turn(violations)
  claim if result.is_empty() and violations.is_empty() { need_at_most(readings, rule.capacity()) }
  claim every reading in result {
    readings.has(reading)
      and reading.needed > rule.capacity()
      and every violation in violations { not could_be_during(violation.period, reading.span) }
  }

  var excesses = List<Reading>()
  for reading in readings {
    if reading.needed > rule.capacity() and not is_reported(violations, reading.span) {
      excesses.push(reading)
    }
  }

  excesses
}

fn is_reported(violations: [Violation], span: Span) -> Bool {
  proved require are_in_turn(violations)
  claim result == any violation in violations { could_be_during(violation.period, span) }

  next = violations.partition_point(violation => violation.period.to < span.from)
  violations.get(next) is some(violation) and violation.period.overlaps(span)
}

// Joins the readings that could count the same admission.
fn episodes(take readings: List<Reading>, certainty: Certainty, traffic: Traffic) -> List<Episode> {
  proved require if certainty is :possible {
    every reading in readings {
      any charge in traffic.charges { charge.time.from == reading.span.to }
    }
  }

  claim result.is_empty() == (old readings).is_empty()
  claim every j in 0..result.size {
    every i in 0..j { result[i].period.to < result[j].period.from }
  }

  claim every episode in result {
    (old readings).has(episode.worst) and is_during(episode.worst.span, episode.period)
  }

  // A definite episode takes up no time but its readings'.
  claim if certainty is :definite {
    every span: Span {
      every episode in result {
        if could_be_during(episode.period, span) {
          any reading in old readings { could_be_during(reading.span, span) }
        }
      }
    }
  }

  readings.sort_by_int(reading => reading.span.from.micros())
  var found = List<Episode>()
  for done, reading in readings {
    invariant every episode in found {
      readings[..done].has(episode.worst) and is_during(episode.worst.span, episode.period)
    }

    to = match certainty {
      :definite => reading.span.to
      :possible => traffic.reach(reading.span.to)
    }

    if edit found.last() is some(last) and reading.span.from <= last.period.to {
      last.period = Span { from: last.period.from, to: max(last.period.to, to) }
      if reading.needed > last.worst.needed { last.worst = reading }
    } else {
      found.push(Episode { period: Span { from: reading.span.from, to }, worst: reading })
    }
  }

  found
}

// One admission happens at one instant, however long its span is.
fn allowance_for(rule: Rule, burst: Burst) -> i128 {
  if burst.admissions.size == 1 { rule.capacity() } else { rule.allowance(burst.span) }
}

// The violation lists admissions of these members that weigh more than it says is allowed. Their
// times could fall so that they break the rule, and if it's definite, they break it however they
// fall.
pub spec fn is_sound(violation: Violation, rule: Rule, log: [Decision], members: [Size]) -> Bool {
  opaque
  burst = violation.burst
  lists_admissions(burst, log, members)
    and is_during(burst.span, violation.period)
    and violation.allowed == allowance_for(rule, burst)
    and burst.weight > violation.allowed
    and could_lie_in_span(burst, log)
    and could_break(rule, log, burst.admissions)
    and if violation.certainty is :definite {
      lies_in_span(burst, log) and always_break(rule, log, burst.admissions)
    }
}

// Every period in which these members could have broken the rule overlaps a violation by their pool.
pub spec fn report_every_period(
  violations: [Violation],
  pool: Str,
  rule: Rule,
  log: [Decision],
  members: [Size],
) -> Bool {
  opaque
  every from: Int {
    every to: Int {
      if from <= to {
        is_accused(pool, violations, from, to) or is_kept_during(rule, log, members, from, to)
      }
    }
  }
}

spec fn is_accused(pool: Str, violations: [Violation], from: Int, to: Int) -> Bool {
  any violation in violations {
    violation.pool == pool
      and violation.period.from.micros() <= to
      and from <= violation.period.to.micros()
  }
}

// Each period ends before the next one starts.
spec fn are_in_turn(violations: [Violation]) -> Bool {
  every j in 0..violations.size {
    every i in 0..j { violations[i].period.to < violations[j].period.from }
  }
}
