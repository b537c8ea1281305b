import ./model { ticks }

test Scope.pool_of {
  :everyone, "acme/alice"                   => ""
  :each_key, "acme/alice"                   => "acme/alice"
  :key("acme"), "acme"                      => "acme"
  :key("acme"), "acme/alice/phone"          => "acme"
  :key("acme/"), "acme/alice"               => "acme/"
  :key("acme"), "acmeco/alice"              => none
  :key("acme/alice"), "acme"                => none
  :key(""), "acme"                          => ""
  :group(["acme", "zen/bob"]), "acme/alice" => ""
  :group(["acme", "zen/bob"]), "zen/bob"    => ""
  :group(["acme", "zen/bob"]), "zen/bobby"  => none
  :group([]), "acme"                        => none
  :each_under("acme"), "acme/alice"         => "acme/alice"
  :each_under("acme"), "acme/zoë/phone/1"   => "acme/zoë"
  :each_under("acme/"), "acme/alice/phone"  => "acme/alice"
  :each_under("acme"), "acme"               => none
  :each_under("acme"), "acmeco/alice"       => none
  :each_under(""), "acme"                   => "acme"
  :each_under(""), "acme/alice"             => "acme"
}

// A key that starts with a slash has an empty first part, and "a//b" has an empty second one.
test "an empty part of a key is a name like any other" {
  expect Scope.each_under("").pool_of("/api/a") == ""
  expect Scope.each_under("/").pool_of("/api/a") == "/api"
  expect Scope.each_under("/api").pool_of("/api/a/1") == "/api/a"
  expect Scope.each_under("a").pool_of("a//b") == "a/"
  expect Scope.each_under("a").pool_of("a/") == "a/"
  expect Scope.each_under("a//").pool_of("a//b/c") == "a//b"
  expect Scope.key("/api").pool_of("/api/a") == "/api"
  expect Scope.key("/").pool_of("/api/a") == "/"
  expect Scope.key("a").pool_of("a//b") == "a"
  expect Scope.key("api").pool_of("/api/a") is none
  expect Scope.key("a/b").pool_of("a//b") is none
  expect Scope.key("a/").pool_of("a") is none
  expect Scope.each_key.pool_of("") == ""
}

fn all_keys(most_characters: Size) -> List<Text> {
  var keys: List<Text> = [""]
  for _ in 0..most_characters {
    keys = keys.flat_map(key => ["a{key}", "ë{key}", "/{key}"]) + [""]
  }

  keys
}

fn parts_of(key: Str) -> List<Text> { key.split('/').map(part => "{part}") }

test "every short key is in the pool that its parts say" {
  for parent in all_keys(3) {
    var above = parts_of(parent)
    if above.last() == "" { _ = above.pop() }
    for key in all_keys(5) {
      parts = parts_of(key)
      is_under = parts.size > above.size and parts[..above.size] == above
      is_covered = is_under or key == parent
      expect Scope.key(parent).pool_of(key) == if is_covered { parent } else { none }
      expect Scope.group(["z", parent]).pool_of(key) == if is_covered { "" } else { none }
      expect Scope.each_under(parent).pool_of(key)
        == if is_under { parts[..=above.size].join("/") } else { none }
    }
  }
}

fn index_of(key_lists: [List<Text>]) -> KeyIndex {
  time = Span.exactly(Moment.epoch())
  KeyIndex(key_lists.map(keys => Decision { keys, time, outcome: :admitted }))
}

test "the index finds every short key that a scope covers" {
  keys = all_keys(4)
  index = index_of(keys.map(key => [key]))
  for parent in all_keys(2) {
    for scope in [Scope.key(parent), :each_under(parent), :group([parent, "a/", parent])] {
      var expected = Map<Text, List<Size>>()
      for at, key in keys {
        if scope.pool_of(key) is some(name) { expected.get_or_insert(name, []).push(at) }
      }

      expect index.pools(scope) == expected
    }
  }
}

test "a roster gives a scope's pools just the decisions that could have come in a span" {
  keys = all_keys(4)
  log = List.filled_by(keys.size, at => Decision {
    keys: [keys[at], keys[at / 2]],
    time: ticks(at % 7, at % 7 + at % 3),
    outcome: :admitted,
  })

  span = ticks(3, 4)
  for parent in all_keys(2) {
    group = Scope.group([parent, "a/"])
    var ways = [Scope.everyone, :each_key, :key(parent), :each_under(parent), group].map(
      scope => (scope, List.filled(1, scope))
    )
    ways.push((group, [:group([parent]), :group(["a/"])]))
    for (scope, rostered) in ways {
      var index = KeyIndex(log), expected = index.pools(scope)
      for _, edit members in expected { members.retain(at => span.overlaps(log[at].time)) }
      expected.retain((_, members) => not members.is_empty())
      for each in rostered { index.add_roster(log, each) }
      expect index.pools(scope, span) == expected
    }
  }
}

test "a parent's pool has all of its children's decisions, in order" {
  index = index_of([["acme/alice"], ["zen/bob"], ["acme/carol"], ["acme/alice"]])
  pools = index.pools(:each_under(""))
  expect pools.size == 2
  expect pools["acme"] == [0, 2, 3] and pools["zen"] == [1]
}

test "a decision with several keys counts once in each of their pools" {
  index = index_of([["acme/alice", "acme/bob", "ip/10.0.0.1", "acme/alice"]])
  expect index.pools(:everyone)[""] == [0]
  expect index.pools(:key("acme"))["acme"] == [0]
  expect index.pools(:each_key).values() == [[0], [0], [0]]
  expect index.pools(:each_under("ip")).keys() == ["ip/10.0.0.1"]
}
