// Sorts a log's decisions into pools, and chooses the quicker way to find them for each scope.
part proofs/pool_indexes

import ./decisions { Decision }
import ./key_indexes { KeyIndex }
import ./listings { Listing, adds_draws, are_pools, lists, sort_members }
import ./meaning { Pools, could_be_during, draws_on, is_in_pool, members_of, pools_in }
import ./promises { Limit }
import ./rosters { Roster }
import ./scopes { Scope, are_parts }
import ./spans { Span }

// Sorting a scope's decisions by time takes about as long as looking at them all this often.
const looks_per_sort = 2

// Where the decisions for one part of a scope are found.
type Source = by_key(Scope) | by_time(Frozen<Roster>)

pub type PoolIndex {
  keys: KeyIndex,
  // The sources for limits with spans, in each scope where a roster helps them.
  plans: Map<Scope, List<Source>>,
}
  claim every scope, sources in @plans { are_sources(sources, scope, @keys.log) }

// The index is quickest for these limits, and gives the same answers for any others.
pub fn PoolIndex.new(log: [Decision], limits: [Limit]) -> PoolIndex {
  from log
  claim result.log() == log

  var counts = Map<Scope, Int>(), looks = Map<Scope, Int>()
  for limit in limits {
    if limit.in_force != Span.all_time() { counts.increment(limit.scope) }
  }

  for scope, count in counts {
    for part in parts_to_look_up(scope, count, log.size) {
      looks[part] = count.saturating_add(looks.get(part) else 0)
    }
  }

  keys = KeyIndex(log)
  var rosters = Map<Scope, Frozen<Roster>>()
  for part, count in looks {
    invariant are_rosters(rosters, log)

    if count <= looks_per_sort { continue }
    by_pool = gather(keys, sources_by_key(part), proof_only(part), Span.all_time())
    rosters[part] = Frozen.of(Roster(log, part, by_pool))
  }

  var plans = Map<Scope, List<Source>>()
  if rosters.is_empty() { return PoolIndex { keys, plans } }
  for scope, count in counts {
    invariant every each, sources in plans { are_sources(sources, each, log) }

    parts = parts_to_look_up(scope, count, log.size)
    sources = parts.map(part => best_source(part, rosters))
    proof sources_of_parts(sources, parts, scope, log)
    if sources.any(source => source is :by_time(_)) { plans[scope] = sources }
  }

  PoolIndex { keys, plans }
}

// Many groups may list one busy parent, so they're split, and share a roster for that parent. A
// group is only kept whole, for a roster of its own, if looking up its parents for each of its
// limits would take longer than going through the log.
fn parts_to_look_up(scope: Scope, limit_count: Int, log_size: Size) -> List<Scope> {
  claim are_parts(result, scope)

  is_long = scope is :group(parents) and i128(parents.size) * limit_count > log_size
  if is_long and limit_count > looks_per_sort { [scope] } else { scope.parts() }
}

fn best_source(part: Scope, rosters: Map<Scope, Frozen<Roster>>) -> Source {
  if rosters.get(part) is some(roster) { :by_time(roster) } else { :by_key(part) }
}

fn sources_by_key(scope: Scope) -> List<Source> {
  claim every log: List<Decision> { are_sources(result, scope, log) }

  parts = scope.parts()
  sources = parts.map(part => Source.by_key(part))
  prove every log: List<Decision> { are_sources(sources, scope, log) } by {
    sources_of_parts(sources, parts, scope, log)
  }

  sources
}

// The positions of each pool's decisions that could have come in the span, in increasing order.
pub fn PoolIndex.pools(self, scope: Scope, span: Span) -> Listing {
  claim are_pools(result, Pools { log: @log(), scope, in_force: span })

  if span != Span.all_time() and @plans.get(scope) is some(sources) {
    gather(@keys, sources, proof_only(scope), span)
  } else {
    gather(@keys, sources_by_key(scope), proof_only(scope), span)
  }
}

// The positions of all of each pool's decisions, in increasing order.
pub fn members_by_pool(log: [Decision], scope: Scope) -> Listing {
  claim are_pools(result, pools_in(log, scope))
  claim every name, members in result { members == members_of(log, scope, name) } by {
    same_members_sorted(members, members_of(log, scope, name), (a, b) => a < b)
  }

  PoolIndex(log, []).pools(scope, Span.all_time())
}

fn gather(keys: KeyIndex, sources: [Source], scope: ProofOnly<Scope>, span: Span) -> Listing {
  spec log = keys.log

  proved require are_sources(sources, scope, log)
  claim are_pools(result, Pools { log, scope, in_force: span })

  var by_pool: Listing = Map()
  for done, source in sources {
    invariant every name: Text {
      every at: Int {
        lists(by_pool, name, at)
          == (0 <= at < log.size
            and could_be_during(log[at].time, span)
            and any each in sources[..done] { draws_on(log[at], each.scope(), name) })
      }
    }

    match source {
      :by_key(part) => keys.gather(edit by_pool, part, span)
      :by_time(roster) => roster.gather(edit by_pool, span)
    }
  }

  prove adds_draws(by_pool, Map(), Pools { log, scope, in_force: span })
  sort_members(edit by_pool)
  by_pool
}

pub spec fn PoolIndex.log(self) -> [Decision] { @keys.log }

spec fn Source.scope(self) -> Scope {
  match self {
    :by_key(part) => part
    :by_time(roster) => roster.scope
  }
}

spec fn are_sources(sources: [Source], scope: Scope, log: [Decision]) -> Bool {
  (every source in sources {
    if source is :by_time(roster) { roster.log == log }
  })
    and every key: Text {
      every name: Text {
        is_in_pool(key, scope, name)
          == any source in sources { is_in_pool(key, source.scope(), name) }
      }
    }
}

spec fn are_rosters(rosters: Map<Scope, Frozen<Roster>>, log: [Decision]) -> Bool {
  every scope, roster in rosters { roster.log == log and roster.scope == scope }
}
