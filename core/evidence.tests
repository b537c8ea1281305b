import ./model { admitted, during, refused }
import ./traffic { Burst }

fn holds(violation: Violation) -> Bool {
  log = [admitted("ann", 0), admitted("ann", 500, 10ms), admitted("bob", 0), refused("ann", 0)]
  is_borne_out(violation, log, :each_key, Rule.per_window(1, 1s))
}

test "the check accepts a true violation, and rejects each way of getting one wrong" {
  burst = Burst { span: during(0, 510), admissions: [0, 1], weight: 2, needed: 2 }
  right = Violation { pool: "ann", certainty: :definite, period: burst.span, burst, allowed: 1 }
  expect holds(right)

  // These list one twice, another pool's, a refusal, one that isn't in the log, and too few.
  wrong_lists: List<List<Size>> = [[0, 0], [0, 2], [0, 3], [0, 4], [0]]
  for admissions in wrong_lists {
    expect not holds(Violation { ..right, burst: Burst { ..burst, admissions } })
  }

  expect not holds(Violation { ..right, allowed: 0 })
  expect not holds(Violation {
    ..right,
    allowed: 2,
    burst: Burst { ..burst, span: during(0, 1000) },
  })

  narrow = Violation { ..right, burst: Burst { ..burst, span: during(0, 500) } }
  expect not holds(narrow)
  expect holds(Violation { ..narrow, certainty: :possible })
}
