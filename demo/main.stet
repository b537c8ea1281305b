// Audits a limiter that promises each user 100 requests in any minute, but really counts them from
// the start of each minute on the clock. Its log's times are good to 50 ms.
import rateaudit { Decision, Finding, Limit, Outcome, Rate, Rule, Span }

const noon = Moment.from_seconds(1_799_409_600)

// Logs `count` requests that came 10 ms apart.
fn requests(key: Str, start: Duration, count: Size, outcome: Outcome) -> List<Decision> {
  List.filled_by(count, n => Decision {
    keys: [key],
    time: Span.around(noon + start + n * 10ms, 50ms),
    outcome,
  })
}

fn recorded_log() -> List<Decision> {
  parts = [
    // Ann gets two minutes' worth through, on either side of the reset.
    requests("acme/ann", 58s, 100, :admitted),
    requests("acme/ann", 61s, 100, :admitted),
    // Bob has used nothing, but Ann has just emptied their tenant's bucket.
    requests("acme/bob", 62s, 1, :refused),
    // Cy's last request comes right on the edge of his window.
    requests("zen/cy", 120s, 100, :admitted),
    requests("zen/cy", 180s, 1, :admitted),
    // Nothing explains this one.
    requests("zen/di", 300s, 1, :refused),
  ]

  parts.flatten()
}

fn print_finding(finding: Finding) {
  Console.print("{finding.limit.name}: promised {finding.limit.rule}, obeyed {finding.tightest}")
  for violation in finding.violations {
    burst = violation.burst
    Console.print(
      "  {violation.certainty.name} violation by {violation.pool}: {burst.weight} where {violation.allowed} were allowed"
    )
    Console.print("    {burst.span}")
  }

  Console.print(
    "  could justify {finding.justifiable_refusals.size.with_noun("refusal", "refusals")}"
  )
}

fn main() {
  log = recorded_log()
  limits = [
    Limit { name: "each user", scope: :each_key, rule: Rule.per_window(100, 1m) },
    Limit { name: "each tenant", scope: :each_under(""), rule: Rule.token_bucket(5, 1s, 181) },
  ]

  report = rateaudit.audit(log, limits, :complete)
  for finding in report.findings { print_finding(finding) }
  for at in report.needless_refusals {
    Console.print("needless refusal of {log[at].keys[0]}, {log[at].time}")
  }

  for peak in rateaudit.heaviest_windows(log, :each_key, 500ms) {
    Console.print(
      "heaviest half second of {peak.pool}: {peak.certain.needed} to {peak.possible.needed}"
    )
  }

  rates = [1, 10, 100].map(weight => Rate { weight, per: 1s })
  for allowance in rateaudit.burst_allowances(log, :each_key, rates) {
    Console.print("burst needed at {allowance.rate}: {allowance.at_least} to {allowance.at_most}")
  }
}
