// Finds a scope's decisions by their times.
import ./decisions { Decision }
import ./listings { Listing, add_positions, adds_draws, are_pools, lists }
import ./meaning { Pools, draws_on, pools_in }
import ./scopes { Scope }
import ./spans { Span }
import ./timelines { Timeline }

// The decision at position `at` draws on the pool whose name is at position `pool`.
data Draw { pool: Size, at: Size }

// All the draws on one scope's pools, and their times. With this, a limit only has to look at the
// decisions in its own span.
pub type Roster {
  pub readonly log: ProofOnly<List<Decision>>,
  pub readonly scope: ProofOnly<Scope>,
  names: List<Text>,
  draws: List<Draw>,
  timeline: Timeline,
}
  claim are_draws(@draws, @names, @scope, @log) and has_every_draw(@draws, @names, @scope, @log)
  claim @timeline.times.size == @draws.size and every i, draw in @draws {
    draw.at < @log.size and @timeline.times[i] == @log[draw.at].time
  }

pub fn Roster.new(log: [Decision], scope: Scope, by_pool: Listing) -> Roster {
  proved require are_pools(by_pool, pools_in(log, scope))
  claim result.log == log and result.scope == scope

  names = by_pool.keys()
  var draws = List<Draw>()
  for pool, name in names {
    invariant are_draws(draws, names, scope, log)
    invariant every each in 0..pool {
      every at in by_pool[names[each]] { draws.has(Draw { pool: each, at }) }
    }

    draws.append(by_pool[name].map(at => Draw { pool, at }))
  }

  timeline = Timeline(draws.map(draw => log[draw.at].time))

  // Naming each decision's pool here saves the prover a long search.
  prove every name: Text {
    every at in 0..log.size {
      if draws_on(log[at], scope, name) {
        any draw in draws { draw.at == at and names[draw.pool] == name }
      }
    }
  } by {
    prove by_pool.has(name) and by_pool[name].has(at) and names.has(name)
  }

  Roster { log: proof_only(log), scope: proof_only(scope), names, draws, timeline }
}

// Adds each decision that could have come in the span to the pools that it draws on.
pub fn Roster.gather(self, edit by_pool: Listing, span: Span) {
  claim adds_draws(by_pool, old by_pool, Pools { log: @log, scope: @scope, in_force: span })

  // The draws are scattered, and short loops let the processor fetch many of them at once.
  draws = @timeline.during(span).map(position => @draws[position])
  names = draws.map(draw => @names[draw.pool])
  for done, draw in draws {
    invariant every name: Text {
      every at: Int {
        lists(by_pool, name, at)
          == (lists(old by_pool, name, at)
            or any i in 0..done { draws[i].at == at and names[i] == name })
      }
    }

    add_positions(edit by_pool, names[done], [draw.at])
  }
}

spec fn are_draws(draws: [Draw], names: [Text], scope: Scope, log: [Decision]) -> Bool {
  every draw in draws {
    draw.pool < names.size
      and draw.at < log.size
      and draws_on(log[draw.at], scope, names[draw.pool])
  }
}

spec fn has_every_draw(draws: [Draw], names: [Text], scope: Scope, log: [Decision]) -> Bool {
  every name: Text {
    every at in 0..log.size {
      if draws_on(log[at], scope, name) {
        any draw in draws {
          draw.at == at and draw.pool < names.size and names[draw.pool] == name
        }
      }
    }
  }
}
