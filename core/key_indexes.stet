// Finds a scope's decisions by their keys.
import ./decisions { Decision }
import ./listings { Listing, add_positions, adds_draws, lists }
import ./meaning { Pools, could_be_during, is_in_pool }
import ./scopes { Scope }
import ./spans { Span }

// The positions of each key's decisions. With this, a limit on one tenant of many only has to look
// at the keys that start with its name, which are next to each other in `keys`.
pub type KeyIndex { pub readonly log: [Decision], positions: Listing, keys: List<Text> }
  claim has_only_uses(@positions, @log) and has_all_uses(@positions, @log, @log.size)
  claim are_in_order(@keys)
  claim (every key in @keys { @positions.has(key) })
    and every key, _ in @positions { @keys.has(key) }

pub fn KeyIndex.new(log: [Decision]) -> KeyIndex {
  claim result.log == log

  var positions = Map<Text, List<Size>>()
  for position, decision in log {
    invariant has_only_uses(positions, log) and has_all_uses(positions, log, position)

    for done, key in decision.keys {
      invariant every each in decision.keys[..done] { lists(positions, each, position) }

      add_positions(edit positions, key, [position])
    }
  }

  KeyIndex { log, keys: positions.keys().sorted(), positions }
}

// Adds each decision that could have come in the span to the pools that it draws on.
pub fn KeyIndex.gather(self, edit by_pool: Listing, scope: Scope, span: Span) {
  claim adds_draws(by_pool, old by_pool, Pools { log: @log, scope, in_force: span })

  // Going through the whole map is quicker than looking up every key in it.
  if scope.prefix().is_empty() {
    for key, positions in @positions {
      invariant every name: Text {
        every at: Int {
          lists(by_pool, name, at)
            == (lists(old by_pool, name, at) or any each, _ in @positions {
              not _rest.has(each) and is_in_pool(each, scope, name) and @is_use(each, at, span)
            })
        }
      }

      name = scope.pool_of(key) else continue
      @add_uses(edit by_pool, name, proof_only(key), positions, span)
    }

    return
  }

  keys = starting_with(@keys, scope.prefix())
  for done, key in keys {
    invariant every name: Text {
      every at: Int {
        lists(by_pool, name, at)
          == (lists(old by_pool, name, at) or any each in keys[..done] {
            is_in_pool(each, scope, name) and @is_use(each, at, span)
          })
      }
    }

    name = scope.pool_of(key) else continue
    @add_uses(edit by_pool, name, proof_only(key), @positions[key], span)
  }
}

fn KeyIndex.add_uses(
  self,
  edit by_pool: Listing,
  name: Str,
  key: ProofOnly<Text>,
  positions: [Size],
  span: Span,
) {
  proved require @positions.has(key) and positions == @positions[key]
  claim every each: Text {
    every at: Int {
      lists(by_pool, each, at)
        == (lists(old by_pool, each, at) or (each == name and @is_use(key, at, span)))
    }
  }

  // With nothing to leave out, there's no need to fetch the decisions.
  if span == Span.all_time() {
    add_positions(edit by_pool, name, positions)
    return
  }

  prove every at in positions { lists(@positions, key, at) and at < @log.size }
  during = positions.filter(at => span.overlaps(@log[at].time))
  if not during.is_empty() { add_positions(edit by_pool, name, during) }
}

fn starting_with(keys: [Text], prefix: Str) -> [Text] {
  proved require are_in_order(keys)
  claim every key in result { keys.has(key) }
  claim every key in keys {
    if prefix.bytes.is_prefix_of(key) { result.has(key) }
  }

  first = keys.partition_point(key => key < prefix)
  end = keys.partition_point(key => key < prefix or key.starts_with(prefix))
  keys[first..end]
}

// The decision at `at` has this key, and could have come in the span.
spec fn KeyIndex.is_use(self, key: Str, at: Int, span: Span) -> Bool {
  0 <= at < @log.size and lists(@positions, key, at) and could_be_during(@log[at].time, span)
}

spec fn are_in_order(keys: [Text]) -> Bool {
  every j in 0..keys.size {
    every i in 0..j { keys[i] <= keys[j] }
  }
}

spec fn has_only_uses(positions: Listing, log: [Decision]) -> Bool {
  every key: Text {
    every at: Int {
      if lists(positions, key, at) { 0 <= at < log.size and log[at].keys.has(key) }
    }
  }
}

spec fn has_all_uses(positions: Listing, log: [Decision], count: Int) -> Bool {
  every at in 0..min(count, log.size) {
    every key in log[at].keys { lists(positions, key, at) }
  }
}
