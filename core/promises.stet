// What was promised.
import ./decisions { Decision }
import ./meaning { Pools }
import ./rules { Rule }
import ./scopes { Scope }
import ./spans { Span }

// A promise that each of the scope's pools keeps to the rule. The name is only for the reader.
pub data Limit {
  name: Text,
  scope: Scope,
  rule: Rule,
  // The limit only counts the decisions that were made in this span, and starts it with its whole
  // allowance. `Span.since` and `Span.through` leave one end open.
  in_force: Span = Span.all_time(),
}

pub spec fn pools_under(limit: Limit, log: [Decision]) -> Pools {
  Pools { log, scope: limit.scope, in_force: limit.in_force }
}
