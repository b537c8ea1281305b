// Checks a violation against the log itself, with no help from the searches that found it.
import ./decisions { Decision }
import ./meaning { admitted_weight, draws_on, is_obeyed, is_placement, permits, weight_at }
import ./rules { Rule }
import ./scopes { Scope }
import ./spans { Span }
import ./violations { Violation, allowance_for }

// The violation lists admissions of its pool, none twice, that weigh more than it says is allowed.
pub spec fn lists_an_excess(violation: Violation, log: [Decision], scope: Scope) -> Bool {
  listed = violation.burst.admissions
  (every i in 1..listed.size { listed[i - 1] < listed[i] })
    and (every at in listed {
      at < log.size and log[at].outcome is :admitted and draws_on(log[at], scope, violation.pool)
    })
    and listed.sum(at => weight_at(log, at)) == violation.burst.weight
    and violation.burst.weight > violation.allowed
}

// These admissions break the rule by themselves, wherever their times fall.
pub spec fn always_break(rule: Rule, log: [Decision], positions: [Size]) -> Bool {
  every times: List<Int> {
    if is_placement(log, times) { not is_obeyed(rule, log, positions, times) }
  }
}

pub spec fn is_sound(violation: Violation, log: [Decision], scope: Scope, rule: Rule) -> Bool {
  lists_an_excess(violation, log, scope)
    and violation.allowed == allowance_for(rule, violation.burst)
    and if violation.certainty is :definite { always_break(rule, log, violation.burst.admissions) }
}

pub fn is_borne_out(violation: Violation, log: [Decision], scope: Scope, rule: Rule) -> Bool {
  claim if result { is_sound(violation, log, scope, rule) }

  burst = violation.burst
  listed = burst.admissions
  var weight = i128(0)
  for i, at in listed {
    decision = log.get(at) else return false
    is_in_span = match violation.certainty {
      :definite => burst.span.contains(decision.time)
      :possible => burst.span.overlaps(decision.time)
    }

    is_in_pool =
      decision.keys.any(key => scope.pool_of(key) is some(name) and name == violation.pool)
    is_in_order = i == 0 or listed[i - 1] < at
    if not (decision.outcome is :admitted and is_in_span and is_in_pool and is_in_order) {
      return false
    }

    weight += decision.weight
  }

  if weight != burst.weight or weight <= violation.allowed { return false }
  if violation.allowed != allowance_for(rule, burst) { return false }

  prove if violation.certainty is :definite { always_break(rule, log, listed) } by {
    prove every times: List<Int> {
      if is_placement(log, times) { not is_obeyed(rule, log, listed, times) }
    } by {
      if listed.size == 1 {
        one_is_too_heavy(rule, log, listed, times)
      } else {
        too_heavy_for_span(rule, log, listed, times, burst.span)
      }
    }
  }

  true
}

proof fn one_is_too_heavy(rule: Rule, log: [Decision], listed: [Size], times: [Int]) {
  require is_placement(log, times), listed.size == 1, listed[0] < log.size
  require listed.sum(at => weight_at(log, at)) > rule.capacity()
  claim not is_obeyed(rule, log, listed, times)

  time = times[listed[0]]
  prove not permits(rule, admitted_weight(log, listed, times, time, time), time - time)
}

proof fn too_heavy_for_span(rule: Rule, log: [Decision], listed: [Size], times: [Int], span: Span) {
  require is_placement(log, times)
  require every at in listed { at < log.size and span.contains(log[at].time) }
  require listed.sum(at => weight_at(log, at)) > rule.allowance(span)
  claim not is_obeyed(rule, log, listed, times)

  from = span.from.micros()
  to = span.to.micros()
  prove admitted_weight(log, listed, times, from, to) == listed.sum(at => weight_at(log, at))
  match rule {
    :window(_) => if is_obeyed(rule, log, listed, times) {
      windows_add_up(rule, log, listed, times, from, to)
    }
    :bucket(_, _) => {
      // For a bucket, the whole span is a period that's over the limit.
      prove not permits(rule, admitted_weight(log, listed, times, from, to), to - from)
    }
  }
}

// A period holds no more than the windows that cover it do.
proof fn windows_add_up(
  rule: Rule,
  log: [Decision],
  listed: [Size],
  times: [Int],
  from: Int,
  to: Int,
) {
  require rule is :window(_), is_obeyed(rule, log, listed, times)
  require -(1 << 59) <= from <= to <= 1 << 59
  decreases to - from
  claim admitted_weight(log, listed, times, from, to)
    <= rule.rate().weight * ((to - from) / rule.rate().per.micros() + 1)

  per = rule.rate().per.micros()
  if to - from >= per {
    windows_add_up(rule, log, listed, times, from + per, to)
    prove admitted_weight(log, listed, times, from, to)
      == admitted_weight(log, listed, times, from, from + per - 1)
        + admitted_weight(log, listed, times, from + per, to)
  }
}
