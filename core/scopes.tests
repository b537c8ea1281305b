test Scope.pool_of {
  :everyone, "acme/alice"                   => ""
  :each_key, "acme/alice"                   => "acme/alice"
  :key("acme"), "acme"                      => "acme"
  :key("acme"), "acme/alice/phone"          => "acme"
  :key("acme/"), "acme/alice"               => "acme/"
  :key("acme"), "acmeco/alice"              => none
  :key("acme/alice"), "acme"                => none
  :key(""), "acme"                          => ""
  :group(["acme", "zen/bob"]), "acme/alice" => ""
  :group(["acme", "zen/bob"]), "zen/bob"    => ""
  :group(["acme", "zen/bob"]), "zen/bobby"  => none
  :group([]), "acme"                        => none
  :each_under("acme"), "acme/alice"         => "acme/alice"
  :each_under("acme"), "acme/zoë/phone/1"   => "acme/zoë"
  :each_under("acme/"), "acme/alice/phone"  => "acme/alice"
  :each_under("acme"), "acme"               => none
  :each_under("acme"), "acmeco/alice"       => none
  :each_under(""), "acme"                   => "acme"
  :each_under(""), "acme/alice"             => "acme"
}

// A key that starts with a slash has an empty first part, and "a//b" has an empty second one.
test "an empty part of a key is a name like any other" {
  expect Scope.each_under("").pool_of("/api/a") == ""
  expect Scope.each_under("/").pool_of("/api/a") == "/api"
  expect Scope.each_under("/api").pool_of("/api/a/1") == "/api/a"
  expect Scope.each_under("a").pool_of("a//b") == "a/"
  expect Scope.each_under("a").pool_of("a/") == "a/"
  expect Scope.each_under("a//").pool_of("a//b/c") == "a//b"
  expect Scope.key("/api").pool_of("/api/a") == "/api"
  expect Scope.key("/").pool_of("/api/a") == "/"
  expect Scope.key("a").pool_of("a//b") == "a"
  expect Scope.key("api").pool_of("/api/a") is none
  expect Scope.key("a/b").pool_of("a//b") is none
  expect Scope.key("a/").pool_of("a") is none
  expect Scope.each_key.pool_of("") == ""
}

pub fn all_keys(most_characters: Size) -> List<Text> {
  var keys: List<Text> = [""]
  for _ in 0..most_characters {
    keys = keys.flat_map(key => ["a{key}", "ë{key}", "/{key}"]) + [""]
  }

  keys
}

fn parts_of(key: Str) -> List<Text> { key.split('/').map(part => "{part}") }

test "every short key is in the pool that its parts say" {
  for parent in all_keys(3) {
    var above = parts_of(parent)
    if above.last() == "" { _ = above.pop() }
    for key in all_keys(5) {
      parts = parts_of(key)
      is_under = parts.size > above.size and parts[..above.size] == above
      is_covered = is_under or key == parent
      expect Scope.key(parent).pool_of(key) == if is_covered { parent } else { none }
      expect Scope.group(["z", parent]).pool_of(key) == if is_covered { "" } else { none }
      expect Scope.each_under(parent).pool_of(key)
        == if is_under { parts[..=above.size].join("/") } else { none }
    }
  }
}
