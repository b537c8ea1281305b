// The check that other tests hold each violation to, and a test of that check.
import ./bursts { Burst }
import ./decisions { Decision }
import ./logs { admitted, during, refused }
import ./promises { Limit }
import ./rules { Rule }
import ./spans { Span }
import ./violations { Violation }

// Checks a violation against the log itself, with no help from the searches that found it.
pub fn is_borne_out(violation: Violation, log: [Decision], limit: Limit) -> Bool {
  Limit { scope, rule, in_force, .. } = limit
  burst = violation.burst
  listed = burst.admissions
  var weight = i128(0)
  for i, at in listed {
    decision = log.get(at) else return false
    is_in_span = match violation.certainty {
      :definite => burst.span.contains(decision.time) and in_force.contains(decision.time)
      :possible => burst.span.overlaps(decision.time) and in_force.overlaps(decision.time)
    }

    is_in_pool =
      decision.keys.any(key => scope.pool_of(key) is some(name) and name == violation.pool)
    is_in_order = i == 0 or listed[i - 1] < at
    if not (decision.outcome is :admitted and is_in_span and is_in_pool and is_in_order) {
      return false
    }

    weight += decision.weight
  }

  allowed = if listed.size == 1 { i128(rule.capacity()) } else { rule.allowance(burst.span) }
  weight == burst.weight and weight > violation.allowed and violation.allowed == allowed
}

fn holds(violation: Violation, in_force: Span = Span.all_time()) -> Bool {
  log = [admitted("ann", 0), admitted("ann", 500, 10ms), admitted("bob", 0), refused("ann", 0)]
  is_borne_out(violation, log, Limit {
    name: "",
    scope: :each_key,
    rule: Rule.per_window(1, 1s),
    in_force,
  })
}

test "the check accepts a true violation, and rejects each way of getting one wrong" {
  burst = Burst { span: during(0, 510), admissions: [0, 1], weight: 2, needed: 2 }
  right = Violation { pool: "ann", certainty: :definite, period: burst.span, burst, allowed: 1 }
  expect holds(right)

  // These list one twice, another pool's, a refusal, one that isn't in the log, and too few.
  wrong_lists: List<List<Size>> = [[0, 0], [0, 2], [0, 3], [0, 4], [0]]
  for admissions in wrong_lists {
    expect not holds(Violation { ..right, burst: Burst { ..burst, admissions } })
  }

  expect not holds(Violation { ..right, allowed: 0 })
  expect not holds(Violation {
    ..right,
    allowed: 2,
    burst: Burst { ..burst, span: during(0, 1000) },
  })

  narrow = Violation { ..right, burst: Burst { ..burst, span: during(0, 500) } }
  expect not holds(narrow)
  expect holds(Violation { ..narrow, certainty: :possible })

  expect not holds(right, during(0, 500))
  expect holds(Violation { ..right, certainty: :possible }, during(0, 500))
  expect not holds(Violation { ..right, certainty: :possible }, during(0, 489))
}
