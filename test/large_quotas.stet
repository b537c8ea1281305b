// Audits a million decisions against quotas, and checks that the time doesn't grow with the number
// of periods. Each way is timed against a sliding window, so a slow machine doesn't matter.
import random
import rateaudit { Decision, Limit, Outcome, Resets, Rule, Scope, Span }
import tzdata
import ./support/timing { time_audit }

const decisions = 1_000_000

// A year of decisions, out of order. One in a hundred could have come at any time at all.
fn large_log() -> List<Decision> {
  var rng = random.new(1)
  List.filled_by(decisions, n => {
    recorded = Moment.from_seconds(1_798_761_600 + rng.below(365 * 86_400))
    time = if n % 100 == 0 { Span.all_time() } else { Span.around(recorded, rng.below(600) * 1s) }
    outcome: Outcome = if rng.below(10) == 0 { :refused } else { :admitted }
    Decision { keys: ["user{rng.below(10_000)}"], time, outcome, weight: 1 + rng.below(3) }
  })
}

fn time_rule(log: [Decision], scope: Scope, rule: Rule) -> Duration {
  time_audit(log, [Limit { name: "", scope, rule }], finding => {
    listed = finding.violations.sum(violation => violation.burst.admissions.size)
    0 < listed <= decisions
  })
}

fn main() -> u8 {
  log = large_log()
  zone = tzdata.load("America/Los_Angeles") else panic("no such zone")
  allowed = time_rule(log, :everyone, Rule.per_window(3, 1s)) * 10 + 2s
  var code: u8 = 0
  for resets in [Resets.fixed(1us), Resets.daily(zone), Resets.monthly(31, zone)] {
    for scope in [Scope.everyone, Scope.each_key] {
      audited = time_rule(log, scope, Rule.quota(3, resets))
      start = Clock.monotonic()
      lines = rateaudit.statement_of_use(log, scope, resets)
      stated = Clock.monotonic() - start
      Console.print(
        "{resets}, {scope}: {audited}, and {stated} for {lines.size} lines, of {allowed}"
      )
      if max(audited, stated) > allowed or lines.size > 2 * decisions { code = 1 }
    }
  }

  code
}
