// Turns the readings that are over a limit into violations.
//
// A long overload has a reading at each admission. Listing the admissions of them all would take
// quadratic space, so readings that run together make one violation, which lists the worst.
import ./readings { Reading, need_at_most }
import ./rules { Rule, Weight }
import ./spans { Span }
import ./traffic { Burst, Search, Traffic, are_exact }

pub type Certainty =
  // The limit was broken wherever the times fall.
  | definite
  // The times could fall so that the limit was broken.
  | possible

pub data Violation {
  pool: Text,
  certainty: Certainty,
  // The whole episode, which may hold many bursts that were over the limit.
  period: Span,
  // The worst of them. Its admissions all must lie in its span if the violation is definite, and
  // all may if it's possible.
  burst: Burst,
  // The most that the limit allows of that burst, which is less than its weight.
  allowed: Weight,
}

data Episode { period: Span, worst: Reading }

// Returns one pool's violations, in order of time. A reading is left out if an earlier search has
// already reported a violation at that time.
pub fn find_violations(
  pool: Str,
  rule: Rule,
  traffic: Traffic,
  searches: [Search],
) -> List<Violation> {
  proved require are_exact(searches, rule, traffic.charges)
  claim every violation in result { violation.pool == pool }
  claim if result.is_empty() {
    every search in searches { need_at_most(search.readings, rule.capacity()) }
  }

  var violations = List<Violation>()
  for search in searches {
    invariant every violation in violations { violation.pool == pool }

    certainty: Certainty = if search.basis is :overlapping { :possible } else { :definite }
    excesses = search.readings.filter(reading => {
      reading.needed > rule.capacity() and not is_reported(violations, reading.span)
    })

    for episode in episodes(excesses, certainty, traffic) {
      burst = traffic.burst(search.basis, episode.worst)
      allowed = Weight(allowance_for(rule, burst))
      violations.push(Violation { pool, certainty, period: episode.period, burst, allowed })
    }

    violations.sort_by_int(violation => violation.period.from.micros())
  }

  violations
}

// The violations have to be in order and apart. Definite ones are, and the search for possible ones
// comes last.
fn is_reported(violations: [Violation], span: Span) -> Bool {
  next = violations.partition_point(violation => violation.period.to < span.from)
  violations.get(next) is some(violation) and violation.period.overlaps(span)
}

// Joins the readings that could count the same admission.
fn episodes(take readings: List<Reading>, certainty: Certainty, traffic: Traffic) -> List<Episode> {
  proved require if certainty is :possible {
    every reading in readings {
      any charge in traffic.charges { charge.time.from == reading.span.to }
    }
  }

  claim result.is_empty() == (old readings).is_empty()

  readings.sort_by_int(reading => reading.span.from.micros())
  var found = List<Episode>()
  for reading in readings {
    to = match certainty {
      :definite => reading.span.to
      :possible => traffic.reach(reading.span.to)
    }

    if edit found.last() is some(last) and reading.span.from <= last.period.to {
      last.period = Span { from: last.period.from, to: max(last.period.to, to) }
      if reading.needed > last.worst.needed { last.worst = reading }
    } else {
      found.push(Episode { period: Span { from: reading.span.from, to }, worst: reading })
    }
  }

  found
}

// One admission happens at one instant, however long its span is.
pub fn allowance_for(rule: Rule, burst: Burst) -> i128 {
  if burst.admissions.size == 1 { rule.capacity() } else { rule.allowance(burst.span) }
}

pub spec fn is_accused(pool: Str, violations: [Violation]) -> Bool {
  any violation in violations { violation.pool == pool }
}
