// Checks that an audit's time goes with the size of its input, however the limits divide up the
// keys. Each way is timed against one plain limit on the same log, so a slow machine doesn't
// matter.
import rateaudit { Decision, Limit, Rule, Scope, Span }
import ./support/timing { time_audit }

const customers = 60_000

fn limit_on(scope: Scope) -> Limit { Limit { name: "", scope, rule: Rule.per_window(5, 1s) } }

fn main() -> u8 {
  names = List.filled_by(customers, n => "region/customer{n}")
  log = List.filled_by(customers, n => Decision {
    keys: ["{names[n]}/user"],
    time: Span.exactly(Moment.from_seconds(n)),
    outcome: :admitted,
  })

  ways: List<(Text, List<Scope>)> = [
    ("one pool", [:everyone]),
    ("a limit on each customer", names.map(name => Scope.key(name))),
    ("a limit on each customer's users", names.map(name => Scope.each_under(name))),
    ("a group for each customer", names.map(name => Scope.group([name]))),
    ("one group of them all", [:group(names)]),
    ("a group that repeats their parent", [:group(List.filled_by(2000, _ => "region"))]),
  ]

  // Work that grows with the square of the customers takes several times this long.
  allowed = time_audit(log, [limit_on(:each_key)], _ => true) * 10 + 2s
  var code: u8 = 0
  for (way, scopes) in ways {
    taken = time_audit(log, scopes.map(limit_on), _ => true)
    Console.print("{way}: {taken}, of {allowed}")
    if taken > allowed { code = 1 }
  }

  code
}
