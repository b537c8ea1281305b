// Audits a million decisions, most of them over their limits, to show that neither the time nor the
// report grows with the square of the log.
import random
import rateaudit { Decision, Limit, Outcome, Rate, Rule, Span }

const decisions = 1_000_000
const tenants = 200

// A thousand decisions a second, out of order, with a few whose times are hardly known at all.
fn large_log() -> List<Decision> {
  var rng = random.new(1)
  List.filled_by(decisions, n => {
    uncertainty = if n % 10_000 == 0 { 5m } else { rng.below(200) * 1ms }
    time = Span.around(Moment.from_ms(rng.below(decisions)), uncertainty)
    outcome: Outcome = if rng.below(10) == 0 { :refused } else { :admitted }
    key = "tenant{rng.below(tenants)}/user{rng.below(50)}"
    Decision { keys: [key], time, outcome, weight: 1 + rng.below(3) }
  })
}

fn main() -> u8 {
  log = large_log()
  var limits: List<Limit> = [
    Limit { name: "user", scope: :each_key, rule: Rule.per_window(20, 1m) },
    Limit { name: "all", scope: :everyone, rule: Rule.per_window(1800, 1s) },
    Limit { name: "all", scope: :everyone, rule: Rule.token_bucket(2000, 1s, 400) },
  ]

  for n in 0..tenants {
    limits.push(Limit {
      name: "tenant",
      scope: :key("tenant{n}"),
      rule: Rule.token_bucket(10, 1s, 30),
    })
  }

  start = Clock.monotonic()
  report = rateaudit.audit(log, limits, :complete)
  violations = report.findings.flat_map(finding => finding.violations)
  listed = violations.sum(violation => violation.burst.admissions.size)
  Console.print(
    "{violations.size} violations list {listed} admissions, in {Clock.monotonic() - start}"
  )

  peaks = rateaudit.heaviest_windows(log, :everyone, 1s)
  allowances = rateaudit.burst_allowances(log, :everyone, [Rate { weight: 2000, per: 1s }])
  Console.print("measured as well in {Clock.monotonic() - start}")

  is_right = not violations.is_empty()
    and listed <= 4 * decisions
    and peaks[0].possible.needed == report.findings[1].tightest.capacity()
    and allowances[0].at_most == report.findings[2].tightest.capacity()
  if is_right { 0 } else { 1 }
}
