// Audits a year of a million decisions, from 200,000 keys, against 730 limits that take turns.
// That's timed against one limit that's always in force, so a slow machine doesn't matter.
import random
import rateaudit { Decision, Finding, Limit, Outcome, Rule, Scope, Span }
import ./support/timing { time_audit }

const decisions = 1_000_000
const turns = 730
const start = Moment.from_seconds(1_798_761_600)

// Ten more admissions could have come at any time in the year.
fn large_log() -> List<Decision> {
  var rng = random.new(1)
  year = Span.truncated(start, turns * 12h)
  List.filled_by(decisions + 10, n => {
    keys: List<Text> = ["ip/{rng.below(200_000)}"]
    if n >= decisions { return Decision { keys, time: year, outcome: :admitted } }
    outcome: Outcome = if rng.below(10) == 0 { :refused } else { :admitted }
    Decision { keys, time: Span.around(start + rng.below(year.length().ms()) * 1ms, 5ms), outcome }
  })
}

// The faster of two runs, since other scripts run beside this one.
fn best_time(log: [Decision], limits: [Limit]) -> Duration {
  min(time_audit(log, limits, had_traffic), time_audit(log, limits, had_traffic))
}

fn had_traffic(finding: Finding) -> Bool { not finding.peaks.is_empty() }

fn main() -> u8 {
  log = large_log()
  var code: u8 = 0
  for scope in [Scope.each_key, :everyone] {
    always = best_time(log, [Limit { name: "", scope, rule: Rule.per_window(100, 1m) }])
    limits = List.filled_by(turns, turn => Limit {
      name: "",
      scope,
      rule: Rule.per_window(if turn % 2 == 0 { 100 } else { 1000 }, 1m),
      in_force: Span.truncated(start + turn * 12h, 12h),
    })

    in_turn = best_time(log, limits)
    Console.print("{scope}: {in_turn} for {turns} limits, and {always} for one")
    if in_turn > always * 4 { code = 1 }
  }

  code
}
