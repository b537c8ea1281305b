// How much each pool used in each period.
part proofs/statements

import ./decisions { Decision }
import ./ledgers { holds, ledger }
import ./meaning {
  admitted_weight, countable_weight, is_admission, is_period, is_placement, is_too_heavy,
  members_of, possible_weight, sure_weight,
}
import ./resets { Resets }
import ./rules { Weight }
import ./scopes { KeyIndex, Scope }
import ./spans { Span }
import ./tallies { TooHeavy }
import ./traffic { Traffic }

// One line of a statement.
pub data PeriodUse {
  pool: Text,
  // From one reset to just before the next.
  period: Span,
  // The weight that surely fell in the period.
  at_least: Weight,
  // The most that could have.
  at_most: Weight,
}

pub fn statement_of_use(log: [Decision], scope: Scope, resets: Resets) -> List<PeriodUse>
    fails TooHeavy {
  claim if fails { is_too_heavy(log, scope, Span.all_time()) }
  claim if succeeds {
    every line in result {
      is_true_use(line, resets, log, members_of(log, scope, line.pool))
    }
  }

  claim if succeeds {
    every pool: Text {
      states_every_end(result, pool, log, members_of(log, scope, pool))
    }
  }

  pools = KeyIndex(log).pools(scope)
  names = pools.keys().sorted()
  prove (every name in names { pools.has(name) }) and every name, _ in pools { names.has(name) }
  var lines = List<PeriodUse>()
  for done, pool in names {
    invariant every name in names[..done] {
      states_every_end(lines, name, log, members_of(log, scope, name))
    }

    lines.append(pool_use(Traffic(pool, log, pools[pool], Span.all_time()), resets))
  }

  lines
}

fn pool_use(traffic: Traffic, resets: Resets) -> List<PeriodUse> fails TooHeavy {
  proved require traffic.in_force == Span.all_time()
  claim if fails {
    countable_weight(traffic.log, traffic.members, Span.all_time()) > Int.max_value()
  }

  claim if succeeds {
    every line in result {
      line.pool == traffic.name and is_true_use(line, resets, traffic.log, traffic.members)
    }
  }

  claim if succeeds {
    states_every_end(result, traffic.name, traffic.log, traffic.members)
  }

  entries = ledger(resets, traffic.charges)
  lines = entries.map(entry => PeriodUse {
    pool: traffic.name,
    period: entry.period.span,
    at_least: entry.inside,
    at_most: entry.overlapping,
  })

  prove every line in lines { is_true_use(line, resets, traffic.log, traffic.members) } by {
    prove is_period(line.period, resets)
    true_use_is_between(
      traffic.log,
      traffic.members,
      line.period.from.micros(),
      line.period.to.micros(),
    )
  }

  prove every entry in entries {
    any line in lines {
      line.pool == traffic.name and line.period == entry.period.span
    }
  }

  lines
}

// The line is for one whole period. It gives the weights that must and that could have fallen in
// it, and wherever the times fall, the period's use is between them.
pub spec fn is_true_use(line: PeriodUse, resets: Resets, log: [Decision], members: [Size]) -> Bool {
  opaque
  (from, to) = (line.period.from.micros(), line.period.to.micros())
  is_period(line.period, resets)
    and line.at_least == sure_weight(log, members, from, to)
    and line.at_most == possible_weight(log, members, Span.all_time(), from, to)
    and every times: List<Int> {
      if is_placement(log, times) {
        line.at_least
          <= admitted_weight(log, members, Span.all_time(), times, from, to)
          <= line.at_most
      }
    }
}

// The pool has a line for the earliest time of each of its admissions, and one for the latest.
pub spec fn states_every_end(
  lines: [PeriodUse],
  pool: Str,
  log: [Decision],
  members: [Size],
) -> Bool {
  every at in members {
    if is_admission(log, at) {
      is_stated(log[at].time.from, pool, lines) and is_stated(log[at].time.to, pool, lines)
    }
  }
}

spec fn is_stated(time: Moment, pool: Str, lines: [PeriodUse]) -> Bool {
  any line in lines { line.pool == pool and holds(line.period, time) }
}
