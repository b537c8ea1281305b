// Which decisions a limit covers, and which of them share one allowance.
import ./meaning { is_at_or_under, is_child, is_in_branch, is_in_pool, stem }

// A scope divides keys into pools, and each pool gets the whole of the limit.
pub type Scope =
  // One pool for all keys, named "".
  | everyone
  // A pool for each distinct key, named for it.
  | each_key
  // One pool for this key and all that's under it, named for the key.
  | key(Text)
  // One pool for these keys and all that's under them, named "".
  | group(List<Text>)
  // A pool for each child of this key and all that's under the child, named for the child. The
  // children of "" are the top-level keys.
  | each_under(Text)

// The name of the pool that a key draws on, or none if the scope doesn't cover it.
pub fn Scope.pool_of(self, key: Str) -> Text? {
  claim every pool: Text {
    is_in_pool(key, self, pool) == (result is some(name) and name == pool)
  }

  match self {
    :everyone => ""
    :each_key => key
    :key(parent) => if is_within(key, parent) { parent } else { none }
    :group(parents) => if parents.any(parent => is_within(key, parent)) { "" } else { none }
    :each_under(parent) => child_toward(key, parent)
  }
}

// How all the scope's keys start.
internal fn Scope.prefix(self) -> Str {
  claim every key: Text {
    every pool: Text {
      if is_in_pool(key, self, pool) { result.bytes.is_prefix_of(key) }
    }
  }

  match self {
    :everyone | :each_key => ""
    :key(parent) | :each_under(parent) => parent
    :group(parents) => if parents is [parent] { parent } else { "" }
  }
}

// Splits a group into a group for each distinct parent. Any other scope is its own only part.
internal fn Scope.parts(self) -> List<Scope> {
  claim are_parts(result, self)

  :group(parents) = self else return [self]
  if parents.size == 1 { return [self] }
  Set.of(parents).keys().map(parent => Scope.group([parent]))
}

// Together, these put the same keys in the same pools as the scope does.
pub spec fn are_parts(parts: [Scope], scope: Scope) -> Bool {
  every key: Text {
    every pool: Text {
      is_in_pool(key, scope, pool) == any part in parts { is_in_pool(key, part, pool) }
    }
  }
}

fn is_within(key: Str, parent: Str) -> Bool {
  claim result == is_at_or_under(key, parent)

  key == parent or path_below(key, parent) is not none
}

// The child of `parent` that is `key` itself or one of its ancestors.
fn child_toward(key: Str, parent: Str) -> Text? {
  claim if result is some(child) { is_child(child, parent) and is_in_branch(key, child) }
  claim every child: Text {
    if is_child(child, parent) and is_in_branch(key, child) { result == child }
  }

  (_, deeper) = (try path_below(key, parent)).cut('/')
  if deeper is some(rest) { key.first_bytes(key.size - rest.size - 1) } else { key }
}

// What follows `parent` in a key that's under it. The parent may be written with its final slash.
fn path_below(key: Str, parent: Str) -> Str? {
  claim (result is not none) == stem(parent).is_prefix_of(key)
  claim if result is some(path) { key == stem(parent) + path }

  rest = try key.strip_prefix(parent)
  if parent.is_empty() or parent.ends_with("/") { rest } else { rest.strip_prefix("/") }
}

// No caller can get out from under a shared or parent limit by adding to its key.
pub proof fn longer_keys_share_the_pool(scope: Scope, key: [u8], more: [u8], pool: [u8]) {
  require scope is not :each_key, is_in_pool(key, scope, pool)
  claim is_in_pool(key + ['/'] + more, scope, pool)
}
