// How much each pool used in each period.
import ./decisions { Decision }
import ./ledgers { ledger }
import ./meaning { are_members }
import ./resets { Resets }
import ./rules { Weight }
import ./scopes { KeyIndex, Scope }
import ./spans { Span }
import ./tallies { TooHeavy }
import ./traffic { Traffic }

// One line of a statement.
pub data PeriodUse {
  pool: Text,
  // From one reset to just before the next.
  period: Span,
  // The weight that surely fell in the period.
  at_least: Weight,
  // The most that could have.
  at_most: Weight,
}

pub fn statement_of_use(log: [Decision], scope: Scope, resets: Resets) -> List<PeriodUse>
    fails TooHeavy {
  pools = KeyIndex(log).pools(scope)
  var lines = List<PeriodUse>()
  for pool in pools.keys().sorted() { lines.append(pool_use(log, pool, pools[pool], resets)) }
  lines
}

fn pool_use(log: [Decision], pool: Str, members: [Size], resets: Resets) -> List<PeriodUse>
    fails TooHeavy {
  proved require are_members(members, log)

  ledger(resets, Traffic(log, members).charges).map(entry => PeriodUse {
    pool,
    period: entry.period.span,
    at_least: entry.inside,
    at_most: entry.overlapping,
  })
}
