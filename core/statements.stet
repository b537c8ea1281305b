// How much each pool used in each period.
part proofs/statements

import ./decisions { Decision }
import ./ledgers { holds, ledger }
import ./meaning {
  Pool, admitted_weight, countable_weight, is_admission, is_period, is_placement, is_too_heavy,
  pools_in, possible_weight, sure_weight,
}
import ./pool_indexes { members_by_pool }
import ./resets { Resets }
import ./rules { Weight }
import ./scopes { Scope }
import ./spans { Span }
import ./tallies { TooHeavy }
import ./traffic { Traffic }

// One line of a statement.
pub data PeriodUse {
  pool: Text,
  // From one reset to just before the next.
  period: Span,
  // The weight that surely fell in the period.
  at_least: Weight,
  // The most that could have.
  at_most: Weight,
}

pub fn statement_of_use(log: [Decision], scope: Scope, resets: Resets) -> List<PeriodUse>
    fails TooHeavy {
  spec pools = pools_in(log, scope)

  claim if fails { is_too_heavy(pools) }
  claim if succeeds {
    every line in result { is_true_use(line, pools.named(line.pool), resets) }
  }

  claim if succeeds {
    every name: Text { states_every_end(result, pools.named(name)) }
  }

  by_pool = members_by_pool(log, scope)
  names = by_pool.keys().sorted()
  prove (every name in names { by_pool.has(name) }) and every name, _ in by_pool { names.has(name) }
  var lines = List<PeriodUse>()
  for done, name in names {
    invariant every name in names[..done] { states_every_end(lines, pools.named(name)) }

    lines.append(pool_use(Traffic(name, log, by_pool[name], Span.all_time()), resets))
  }

  lines
}

fn pool_use(traffic: Traffic, resets: Resets) -> List<PeriodUse> fails TooHeavy {
  proved require traffic.in_force == Span.all_time()
  claim if fails { countable_weight(traffic.pool()) > Int.max_value() }

  claim if succeeds {
    every line in result {
      line.pool == traffic.name and is_true_use(line, traffic.pool(), resets)
    }
  }

  claim if succeeds { states_every_end(result, traffic.pool()) }

  entries = ledger(resets, traffic.charges)
  lines = entries.map(entry => PeriodUse {
    pool: traffic.name,
    period: entry.period.span,
    at_least: entry.inside,
    at_most: entry.overlapping,
  })

  prove every line in lines { is_true_use(line, traffic.pool(), resets) } by {
    prove is_period(line.period, resets)
    true_use_is_between(traffic.pool(), line.period.from.micros(), line.period.to.micros())
  }

  prove every entry in entries {
    any line in lines {
      line.pool == traffic.name and line.period == entry.period.span
    }
  }

  lines
}

// The line is for one whole period. It gives the weights that must and that could have fallen in
// it, and wherever the times fall, the period's use is between them.
pub spec fn is_true_use(line: PeriodUse, pool: Pool, resets: Resets) -> Bool {
  opaque
  (from, to) = (line.period.from.micros(), line.period.to.micros())
  is_period(line.period, resets)
    and line.at_least == sure_weight(pool, from, to)
    and line.at_most == possible_weight(pool, from, to)
    and every times: List<Int> {
      if is_placement(pool.log, times) {
        line.at_least <= admitted_weight(pool, times, from, to) <= line.at_most
      }
    }
}

// The pool has a line for the earliest time of each of its admissions, and one for the latest.
pub spec fn states_every_end(lines: [PeriodUse], pool: Pool) -> Bool {
  every at in pool.members {
    if is_admission(pool.log, at) {
      is_stated(pool.log[at].time.from, pool.name, lines)
        and is_stated(pool.log[at].time.to, pool.name, lines)
    }
  }
}

spec fn is_stated(time: Moment, pool: Str, lines: [PeriodUse]) -> Bool {
  any line in lines { line.pool == pool and holds(line.period, time) }
}
