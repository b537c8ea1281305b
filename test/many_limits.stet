// Checks that giving each customer a limit of its own takes about as long as giving them all one.
import rateaudit { Decision, Limit, Rule, Scope, Span }

const customers = 100_000

fn customer(n: Int) -> Text { "customer{n}" }

fn time_audit(log: [Decision], scopes: [Scope]) -> Duration {
  limits = scopes.map(scope => Limit { name: "", scope, rule: Rule.per_window(5, 1s) })
  start = Clock.monotonic()
  report = rateaudit.audit(log, limits, :complete) catch e { panic("{e}") }
  if not report.unlimited.is_empty() { panic("a customer was left out") }
  Clock.monotonic() - start
}

fn main() -> u8 {
  log = List.filled_by(customers, n => Decision {
    keys: ["{customer(n)}/user"],
    time: Span.exactly(Moment.from_seconds(n)),
    outcome: :admitted,
  })

  // Work that grows with the square of the customers takes over a hundred times as long.
  allowed = time_audit(log, [:each_key]) * 20 + 2s
  taken = time_audit(log, List.filled_by(customers, n => :key(customer(n))))
  Console.print("a limit each: {taken}, of {allowed}")
  if taken <= allowed { 0 } else { 1 }
}
