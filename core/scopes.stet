// Which decisions a limit covers, and which of them share one allowance.
import ./decisions { Decision }
import ./meaning {
  Pools, could_be_during, draws_on, is_at_or_under, is_child, is_in_branch, is_in_pool, members_of,
  pool_members, stand_for, stem,
}
import ./spans { Span }
import ./timelines { Timeline }

// A scope divides keys into pools, and each pool gets the whole of the limit.
pub type Scope =
  // One pool for all keys, named "".
  | everyone
  // A pool for each distinct key, named for it.
  | each_key
  // One pool for this key and all that's under it, named for the key.
  | key(Text)
  // One pool for these keys and all that's under them, named "".
  | group(List<Text>)
  // A pool for each child of this key and all that's under the child, named for the child. The
  // children of "" are the top-level keys.
  | each_under(Text)

// The name of the pool that a key draws on, or none if the scope doesn't cover it.
pub fn Scope.pool_of(self, key: Str) -> Text? {
  claim every pool: Text {
    is_in_pool(key, self, pool) == (result is some(name) and name == pool)
  }

  match self {
    :everyone => ""
    :each_key => key
    :key(parent) => if is_within(key, parent) { parent } else { none }
    :group(parents) => if parents.any(parent => is_within(key, parent)) { "" } else { none }
    :each_under(parent) => child_toward(key, parent)
  }
}

fn is_within(key: Str, parent: Str) -> Bool {
  claim result == is_at_or_under(key, parent)

  key == parent or path_below(key, parent) is not none
}

// The child of `parent` that is `key` itself or one of its ancestors.
fn child_toward(key: Str, parent: Str) -> Text? {
  claim if result is some(child) { is_child(child, parent) and is_in_branch(key, child) }
  claim every child: Text {
    if is_child(child, parent) and is_in_branch(key, child) { result == child }
  }

  (_, deeper) = (try path_below(key, parent)).cut('/')
  if deeper is some(rest) { key.first_bytes(key.size - rest.size - 1) } else { key }
}

// What follows `parent` in a key that's under it. The parent may be written with its final slash.
fn path_below(key: Str, parent: Str) -> Str? {
  claim (result is not none) == stem(parent).is_prefix_of(key)
  claim if result is some(path) { key == stem(parent) + path }

  rest = try key.strip_prefix(parent)
  if parent.is_empty() or parent.ends_with("/") { rest } else { rest.strip_prefix("/") }
}

// No caller can get out from under a shared or parent limit by adding to its key.
pub proof fn longer_keys_share_the_pool(scope: Scope, key: [u8], more: [u8], pool: [u8]) {
  require scope is not :each_key, is_in_pool(key, scope, pool)
  claim is_in_pool(key + ['/'] + more, scope, pool)
}

// The decision at position `at` draws on the pool whose name is at position `pool`.
data Draw { pool: Size, at: Size }

// All the draws on one scope's pools, and their times.
type Roster { names: List<Text>, draws: List<Draw>, timeline: Timeline }

// The positions of each key's decisions. With this, a limit on one tenant of many only has to look
// at the keys that start with its name, which are next to each other in `keys`.
pub type KeyIndex {
  pub readonly log: ProofOnly<List<Decision>>,
  positions: Map<Text, List<Size>>,
  keys: List<Text>,
  // A limit with one of these scopes only has to look at the decisions in its own span.
  rosters: Map<Scope, Roster> = Map(),
}
  claim @log.size <= Size.max_items()
  claim has_only_uses(@positions, @log) and has_all_uses(@positions, @log, @log.size)
  claim are_in_order(@keys)
  claim (every key in @keys { @positions.has(key) })
    and every key, _ in @positions { @keys.has(key) }
  claim every scope, roster in @rosters { is_roster(roster, scope, @log) }

pub fn KeyIndex.new(log: [Decision]) -> KeyIndex {
  claim result.log == log

  var positions = Map<Text, List<Size>>()
  for position, decision in log {
    invariant has_only_uses(positions, log) and has_all_uses(positions, log, position)

    for done, key in decision.keys {
      invariant every each in decision.keys[..done] { lists(positions, each, position) }

      add_positions(edit positions, key, [position])
    }
  }

  KeyIndex { log: proof_only(log), keys: positions.keys().sorted(), positions }
}

// Sorts a scope's decisions by time. A group of one parent also serves each group that lists it.
pub fn KeyIndex.add_roster(edit self, log: [Decision], scope: Scope) {
  proved require log == @log
  claim @log == old @log

  pools = @pools(scope)
  names = pools.keys()
  var draws = List<Draw>()
  for pool, name in names {
    invariant are_draws(draws, names, scope, @log)
    invariant every each in 0..pool {
      every at in pools[names[each]] { draws.has(Draw { pool: each, at }) }
    }

    draws.append(pools[name].map(at => Draw { pool, at }))
  }

  timeline = Timeline(draws.map(draw => log[draw.at].time))

  // Naming each decision's pool here saves the prover a long search.
  prove every name: Text {
    every at in 0..@log.size {
      if draws_on(@log[at], scope, name) {
        any draw in draws { draw.at == at and names[draw.pool] == name }
      }
    }
  } by {
    prove pools.has(name) and pools[name].has(at) and names.has(name)
  }

  roster = Roster { names, draws, timeline }
  prove is_roster(roster, scope, @log)
  @rosters[scope] = roster
}

// The positions of each pool's decisions, in increasing order. A decision counts once in a pool,
// however many of its keys lead there. Those that can't have come in the span may be left out.
pub fn KeyIndex.pools(self, scope: Scope, span: Span = Span.all_time()) -> Map<Text, List<Size>> {
  claim are_pools_during(result, @log, scope, span)
  claim if span == Span.all_time() { are_pools(result, @log, scope) } by {
    prove every name, members in result { members == members_of(@log, scope, name) } by {
      same_members_sorted(members, members_of(@log, scope, name), (a, b) => a < b)
    }
  }

  var pools = Map<Text, List<Size>>()
  match scope {
    :everyone | :each_key => @gather(edit pools, scope, "", span)
    :key(parent) | :each_under(parent) => @gather(edit pools, scope, parent, span)
    :group(parents) => if not @gather_by_time(edit pools, scope, span) {
      distinct = Set.of(parents).keys()
      for done, parent in distinct {
        invariant every name: Text {
          every at: Int {
            is_drawn = 0 <= at < @log.size and name.is_empty() and any each in distinct[..done] {
              any key in @log[at].keys { is_at_or_under(key, each) }
            }

            if lists(pools, name, at) {
              is_drawn
            } else {
              not (is_drawn and could_be_during(@log[at].time, span))
            }
          }
        }

        @gather(edit pools, :group([parent]), parent, span)
      }
    }
  }

  spec gathered = pools
  prove adds_draws(gathered, Map(), @log, scope, span)
  for name, edit members in pools {
    invariant every each: Text { pools.has(each) == gathered.has(each) }
    invariant every each, listed in pools {
      if _rest.has(each) {
        listed == gathered[each]
      } else {
        stand_for(listed, Pools { log: @log, scope, in_force: span }.named(each))
      }
    }

    spec whole = members_of(@log, scope, name)
    prove every at in members { lists(gathered, name, at) and whole.has(at) }
    prove every at in whole {
      if could_be_during(@log[at].time, span) { lists(gathered, name, at) and members.has(at) }
    }

    sort_uniquely(edit members)
    prove stand_for(members, Pools { log: @log, scope, in_force: span }.named(name))
  }

  pools
}

// Adds each decision to the pools that it draws on, in a scope whose keys all start with `prefix`.
// Those that can't have come in the span may be left out.
fn KeyIndex.gather(self, edit pools: Map<Text, List<Size>>, scope: Scope, prefix: Str, span: Span) {
  proved require every key: Text {
    every name: Text {
      if is_in_pool(key, scope, name) { prefix.bytes.is_prefix_of(key) }
    }
  }

  claim adds_draws(pools, old pools, @log, scope, span)

  if @gather_by_time(edit pools, scope, span) { return }
  keys = starting_with(@keys, prefix)
  for done, key in keys {
    invariant every name: Text {
      every at: Int {
        lists(pools, name, at)
          == (lists(old pools, name, at) or any each in keys[..done] {
            is_in_pool(each, scope, name) and lists(@positions, each, at)
          })
      }
    }

    if scope.pool_of(key) is some(name) { add_positions(edit pools, name, @positions[key]) }
  }
}

// Adds just the decisions that could have come in the span. Returns false, and adds none, if the
// scope has no roster or there's nothing to leave out.
fn KeyIndex.gather_by_time(
  self,
  edit pools: Map<Text, List<Size>>,
  scope: Scope,
  span: Span,
) -> Bool {
  claim if result {
    adds_draws(pools, old pools, @log, scope, span)
  } else {
    identical(pools, old pools)
  }

  if span == Span.all_time() { return false }
  roster = @rosters.get(scope) else return false

  // The draws are scattered, and short loops let the processor fetch many of them at once.
  draws = roster.timeline.during(span).map(position => roster.draws[position])
  names = draws.map(draw => roster.names[draw.pool])
  for done, draw in draws {
    invariant every name: Text {
      every at: Int {
        lists(pools, name, at)
          == (lists(old pools, name, at)
            or any i in 0..done { draws[i].at == at and names[i] == name })
      }
    }

    add_positions(edit pools, names[done], [draw.at])
  }

  true
}

fn starting_with(keys: [Text], prefix: Str) -> [Text] {
  proved require are_in_order(keys)
  claim every key in result { keys.has(key) }
  claim every key in keys {
    if prefix.bytes.is_prefix_of(key) { result.has(key) }
  }

  first = keys.partition_point(key => key < prefix)
  end = keys.partition_point(key => key < prefix or key.starts_with(prefix))
  keys[first..end]
}

pub fn sort_uniquely(edit positions: List<Size>) {
  claim positions.strictly_sorted((a, b) => a < b)
  claim (every at in positions { (old positions).has(at) })
    and every at in old positions { positions.has(at) }

  positions.sort()
  positions.dedup()
}

fn add_positions(edit groups: Map<Text, List<Size>>, name: Str, positions: [Size]) {
  claim every each: Text {
    every at: Int {
      lists(groups, each, at)
        == (lists(old groups, each, at)
          or (each == name and any added in positions { added == at }))
    }
  }

  groups.get_or_insert(name, []).extend(positions)
}

// Each of these pools has just the decisions that draw on it, and no pool is missing.
pub spec fn are_pools(pools: Map<Text, List<Size>>, log: [Decision], scope: Scope) -> Bool {
  (every name, members in pools { members == pool_members(log, scope, name, log.size) })
    and every name: Text {
      every at in 0..log.size {
        if draws_on(log[at], scope, name) { pools.has(name) }
      }
    }
}

// The same, but for the decisions that can't have come in the span, which may be left out.
pub spec fn are_pools_during(
  pools: Map<Text, List<Size>>,
  log: [Decision],
  scope: Scope,
  span: Span,
) -> Bool {
  (every name, members in pools {
    stand_for(members, Pools { log, scope, in_force: span }.named(name))
  })
    and every name: Text {
      every at in 0..log.size {
        if draws_on(log[at], scope, name) and could_be_during(log[at].time, span) {
          pools.has(name)
        }
      }
    }
}

// The pools have gained only decisions that draw on them, and all that could have come in the span.
spec fn adds_draws(
  pools: Map<Text, List<Size>>,
  before: Map<Text, List<Size>>,
  log: [Decision],
  scope: Scope,
  span: Span,
) -> Bool {
  every name: Text {
    every at: Int {
      is_drawn = 0 <= at < log.size and draws_on(log[at], scope, name)
      if lists(pools, name, at) {
        lists(before, name, at) or is_drawn
      } else {
        not lists(before, name, at) and not (is_drawn and could_be_during(log[at].time, span))
      }
    }
  }
}

spec fn are_draws(draws: [Draw], names: [Text], scope: Scope, log: [Decision]) -> Bool {
  every draw in draws {
    draw.pool < names.size
      and draw.at < log.size
      and draws_on(log[draw.at], scope, names[draw.pool])
  }
}

spec fn is_roster(roster: Roster, scope: Scope, log: [Decision]) -> Bool {
  are_draws(roster.draws, roster.names, scope, log)
    and roster.timeline.times.size == roster.draws.size
    and (every i, draw in roster.draws { roster.timeline.times[i] == log[draw.at].time })
    and every name: Text {
      every at in 0..log.size {
        if draws_on(log[at], scope, name) {
          any draw in roster.draws { draw.at == at and roster.names[draw.pool] == name }
        }
      }
    }
}

spec fn are_in_order(keys: [Text]) -> Bool {
  every j in 0..keys.size {
    every i in 0..j { keys[i] <= keys[j] }
  }
}

spec fn lists(groups: Map<Text, List<Size>>, name: Str, at: Int) -> Bool {
  groups.get(name) is some(positions) and any listed in positions { listed == at }
}

spec fn has_only_uses(positions: Map<Text, List<Size>>, log: [Decision]) -> Bool {
  every key: Text {
    every at: Int {
      if lists(positions, key, at) { 0 <= at < log.size and log[at].keys.has(key) }
    }
  }
}

spec fn has_all_uses(positions: Map<Text, List<Size>>, log: [Decision], count: Int) -> Bool {
  every at in 0..min(count, log.size) {
    every key in log[at].keys { lists(positions, key, at) }
  }
}
