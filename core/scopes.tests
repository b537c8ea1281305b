import ./spans { Span }

test Scope.pool_of {
  :everyone, "acme/alice"                   => ""
  :each_key, "acme/alice"                   => "acme/alice"
  :key("acme"), "acme"                      => "acme"
  :key("acme"), "acme/alice/phone"          => "acme"
  :key("acme/"), "acme/alice"               => "acme/"
  :key("acme"), "acmeco/alice"              => none
  :key("acme/alice"), "acme"                => none
  :key(""), "acme"                          => ""
  :group(["acme", "zen/bob"]), "acme/alice" => ""
  :group(["acme", "zen/bob"]), "zen/bob"    => ""
  :group(["acme", "zen/bob"]), "zen/bobby"  => none
  :group([]), "acme"                        => none
  :each_under("acme"), "acme/alice"         => "acme/alice"
  :each_under("acme"), "acme/zoë/phone/1"   => "acme/zoë"
  :each_under("acme/"), "acme/alice/phone"  => "acme/alice"
  :each_under("acme"), "acme"               => none
  :each_under("acme"), "acmeco/alice"       => none
  :each_under(""), "acme"                   => "acme"
  :each_under(""), "acme/alice"             => "acme"
}

fn index_of(key_lists: [List<Text>]) -> KeyIndex {
  time = Span.exactly(Moment.epoch())
  KeyIndex(key_lists.map(keys => Decision { keys, time, outcome: :admitted }))
}

test "a parent's pool has all of its children's decisions, in order" {
  index = index_of([["acme/alice"], ["zen/bob"], ["acme/carol"], ["acme/alice"]])
  pools = index.pools(:each_under(""))
  expect pools.size == 2
  expect pools["acme"] == [0, 2, 3] and pools["zen"] == [1]
}

test "a decision with several keys counts once in each of their pools" {
  index = index_of([["acme/alice", "acme/bob", "ip/10.0.0.1", "acme/alice"]])
  expect index.pools(:everyone)[""] == [0]
  expect index.pools(:key("acme"))["acme"] == [0]
  expect index.pools(:each_key).values() == [[0], [0], [0]]
  expect index.pools(:each_under("ip")).keys() == ["ip/10.0.0.1"]
}
