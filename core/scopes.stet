// Which decisions a limit covers, and which of them share one allowance.
import ./decisions { Decision }

// A scope divides keys into pools, and each pool gets the whole of the limit.
pub type Scope =
  // One pool for all keys, named "".
  | everyone
  // A pool for each distinct key, named for it.
  | each_key
  // One pool for this key and all that's under it, named for the key.
  | key(Text)
  // One pool for these keys and all that's under them, named "".
  | group(List<Text>)
  // A pool for each child of this key and all that's under the child, named for the child. The
  // children of "" are the top-level keys.
  | each_under(Text)

// The name of the pool that a key draws on, or none if the scope doesn't cover it.
pub fn Scope.pool_of(self, key: Str) -> Text? {
  match self {
    :everyone => ""
    :each_key => key
    :key(parent) => if is_within(key, parent) { parent } else { none }
    :group(parents) => if parents.any(parent => is_within(key, parent)) { "" } else { none }
    :each_under(parent) => child_toward(key, parent)
  }
}

fn is_within(key: Str, parent: Str) -> Bool { key == parent or path_below(key, parent) is not none }

// The child of `parent` that is `key` itself or one of its ancestors.
fn child_toward(key: Str, parent: Str) -> Text? {
  (_, deeper) = (try path_below(key, parent)).cut('/')
  if deeper is some(rest) { key.first_bytes(key.size - rest.size - 1) } else { key }
}

// What follows `parent` in a key that's under it. The parent may be written with its final slash.
fn path_below(key: Str, parent: Str) -> Str? {
  rest = try key.strip_prefix(parent)
  if parent.is_empty() or parent.ends_with("/") { rest } else { rest.strip_prefix("/") }
}

// The positions of each key's decisions. With this, a limit on one tenant of many only has to look
// at the distinct keys, and not at every decision.
pub type KeyIndex { positions: Map<Text, List<Size>> }

pub fn KeyIndex.new(decisions: [Decision]) -> KeyIndex {
  var positions = Map<Text, List<Size>>()
  for position, decision in decisions {
    for key in decision.keys { positions.get_or_insert(key, []).push(position) }
  }

  KeyIndex { positions }
}

// The positions of each pool's decisions, in increasing order. A decision counts once in a pool,
// however many of its keys lead there.
pub fn KeyIndex.pools(self, scope: Scope) -> Map<Text, List<Size>> {
  var pools = Map<Text, List<Size>>()
  for key, positions in @positions {
    if scope.pool_of(key) is some(name) { pools.get_or_insert(name, []).extend(positions) }
  }

  for _, edit members in pools {
    members.sort()
    members.dedup()
  }

  pools
}
