// Checks that limits which take turns cost about what one with no span does, in every scope and for
// every rule. Each way is timed against that one limit, so a slow machine doesn't matter.
import random
import rateaudit { Decision, Limit, Outcome, Resets, Rule, Scope, Span }
import tzdata
import ./support/timing { time_audit }

const decisions = 100_000
const tenants = 20
const turns = 2000
const start = Moment.from_seconds(1_798_761_600)

// A few of these could have come during any turn, and the others during one or two.
fn draw_log() -> List<Decision> {
  var rng = random.new(1)
  List.filled_by(decisions, n => {
    recorded = start + rng.below(turns * 3600) * 1s
    time = if n < 10 { Span.all_time() } else { Span.truncated(recorded, (1 + rng.below(60)) * 1s) }
    outcome: Outcome = if rng.below(10) == 0 { :refused } else { :admitted }
    Decision { keys: ["region/tenant{rng.below(tenants)}/user{rng.below(1000)}"], time, outcome }
  })
}

type Way =
  | everyone
  | each_key
  | one_parent
  | each_child
  | one_group
  | long_group
  | changing_group
  | each_tenant_apart

fn Way.scopes(self, turn: Int) -> List<Scope> {
  names = List.filled_by(tenants, n => "region/tenant{n}")
  match self {
    :everyone => [:everyone]
    :each_key => [:each_key]
    :one_parent => [:key("region")]
    :each_child => [:each_under("region")]
    :one_group => [:group(names)]
    :long_group => [:group(names + List.filled_by(500, n => "guest{n}"))]
    :changing_group => [:group(["region", "guest{turn}"])]
    :each_tenant_apart => names.map(name => Scope.key(name))
  }
}

fn main() -> u8 {
  log = draw_log()
  days = Resets.daily(tzdata.load("America/Los_Angeles") else panic("no such zone"))
  for rule in [Rule.per_window(3, 1m), Rule.token_bucket(3, 1m, 3), Rule.quota(100, days)] {
    for way in Way.all {
      with_no_span = way.scopes(0).map(scope => Limit { name: "", scope, rule })
      always = time_audit(log, with_no_span, _ => true)
      var limits = List<Limit>()
      for turn in 0..turns {
        in_force = Span.truncated(start + turn * 1h, 1h)
        limits.append(way.scopes(turn).map(scope => Limit { name: "", scope, rule, in_force }))
      }

      in_turn = time_audit(log, limits, _ => true)
      Console.print("{rule}, {way.name}: {in_turn} in turns, and {always} with no span")

      // Looking at every decision for each turn takes many times this long.
      if in_turn > always * 4 + 1s { return 1 }
    }
  }

  0
}
