import ./model { ticks }
import ./rules { Rule }
import ./scopes { all_keys }

fn log_of(key_lists: [List<Text>]) -> List<Decision> {
  time = Span.exactly(Moment.epoch())
  key_lists.map(keys => Decision { keys, time, outcome: :admitted })
}

fn turns(scope: Scope, count: Size) -> List<Limit> {
  List.filled(count, Limit { name: "", scope, rule: Rule.per_window(1, 1s), in_force: ticks(0, 1) })
}

test "a group's parents share rosters, and only a long group gets its own" {
  log = log_of(List.filled_by(10, _ => ["acme"]))
  group = Scope.group(["acme", "zen"])
  expect PoolIndex(log, turns(group, 2)).plans.is_empty()

  other = Scope.group(["acme", "guest"])
  split = PoolIndex(log, turns(group, 2) + turns(other, 1))
  expect split.plans[group].map(source => source is :by_time(_)) == [true, false]

  whole = PoolIndex(log, turns(group, 6))
  expect whole.plans[group].map(source => source is :by_time(_)) == [true]
}

test "the index finds every short key that a scope covers" {
  keys = all_keys(4)
  log = log_of(keys.map(key => [key]))
  for parent in all_keys(2) {
    for scope in [Scope.key(parent), :each_under(parent), :group([parent, "a/", parent])] {
      var expected = Map<Text, List<Size>>()
      for at, key in keys {
        if scope.pool_of(key) is some(name) { expected.get_or_insert(name, []).push(at) }
      }

      expect members_by_pool(log, scope) == expected
    }
  }
}

test "by key or by time, pools get just the decisions that could have come in a span" {
  keys = all_keys(4)
  log = List.filled_by(keys.size, at => Decision {
    keys: [keys[at], keys[at / 2]],
    time: ticks(at % 7, at % 7 + at % 3),
    outcome: :admitted,
  })

  span = ticks(3, 4)
  for parent in all_keys(2) {
    for scope in [
      Scope.everyone,
      :each_key,
      :key(parent),
      :each_under(parent),
      :group([parent, "a/"]),
    ] {
      var expected = members_by_pool(log, scope)
      for _, edit members in expected { members.retain(at => span.overlaps(log[at].time)) }
      expected.retain((_, members) => not members.is_empty())
      for count in [0, 2, 3, log.size] {
        expect PoolIndex(log, turns(scope, count)).pools(scope, span) == expected
      }

      // Here only one of a group's parents has a roster.
      mixed = turns(scope, 1) + turns(:group(["a/"]), 2)
      expect PoolIndex(log, mixed).pools(scope, span) == expected
    }
  }
}

test "a parent's pool has all of its children's decisions, in order" {
  log = log_of([["acme/alice"], ["zen/bob"], ["acme/carol"], ["acme/alice"]])
  pools = members_by_pool(log, :each_under(""))
  expect pools.size == 2
  expect pools["acme"] == [0, 2, 3] and pools["zen"] == [1]
}

test "a decision with several keys counts once in each of their pools" {
  log = log_of([["acme/alice", "acme/bob", "ip/10.0.0.1", "acme/alice"]])
  expect members_by_pool(log, :everyone)[""] == [0]
  expect members_by_pool(log, :key("acme"))["acme"] == [0]
  expect members_by_pool(log, :each_key).values() == [[0], [0], [0]]
  expect members_by_pool(log, :each_under("ip")).keys() == ["ip/10.0.0.1"]
}
