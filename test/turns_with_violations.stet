// Audits a day of a million decisions under a plan that changes its rule every hour, and is always
// broken. That's timed against one limit that's always in force, so a slow machine doesn't matter.
import random
import rateaudit { Decision, Finding, Limit, Outcome, Resets, Rule, Scope, Span }
import ./support/timing { time_audit }

const decisions = 1_000_000

// One in a thousand could have come at any time at all, and so under any of the plans.
fn large_log() -> List<Decision> {
  var rng = random.new(1)
  List.filled_by(decisions, n => {
    recorded = Moment.from_seconds(rng.below(86_400))
    time = if n % 1000 == 0 { Span.all_time() } else { Span.around(recorded, rng.below(60) * 1s) }
    outcome: Outcome = if rng.below(10) == 0 { :refused } else { :admitted }
    Decision { keys: ["user{rng.below(1000)}"], time, outcome, weight: 1 + rng.below(3) }
  })
}

fn is_broken(finding: Finding) -> Bool { not finding.violations.is_empty() }

fn main() -> u8 {
  log = large_log()
  rules = [Rule.per_window(3, 1m), Rule.token_bucket(3, 1m, 3), Rule.quota(3, Resets.fixed(1m))]
  var code: u8 = 0
  for scope in [Scope.everyone, Scope.each_key] {
    always = time_audit(log, [Limit { name: "", scope, rule: rules[0] }], is_broken)
    plans = List.filled_by(24, hour => Limit {
      name: "",
      scope,
      rule: rules[hour % 3],
      in_force: Span.truncated(Moment.epoch() + hour * 1h, 1h),
    })

    hourly = time_audit(log, plans, is_broken)
    Console.print("{scope}: {hourly} for 24 plans, and {always} for one")
    if hourly > always * 10 + 2s { code = 1 }
  }

  code
}
