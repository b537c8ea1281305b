import ./audits { audit }
import ./decisions { Decision }
import ./logs { admitted, admitted_at, during, refused, refused_at }
import ./model { SmallCharge, SmallCharges, SmallRule, placements }
import ./promises { Limit }
import ./reports { each_key, excuses, needless }
import ./resets { Resets }

const per_user = Limit { name: "user", scope: :each_key, rule: Rule.per_window(2, 1s) }
const per_tenant = Limit { name: "tenant", scope: :each_under(""), rule: Rule.per_window(3, 1s) }

test "a refusal is needless only if its whole weight would have fit" {
  log = [admitted("ann", 0), refused("ann", 1), refused("ann", 2, weight: 2), refused("ann", 3)]
  expect needless(log, [per_user]) == [1, 3]
}

test "a full parent justifies refusing a child that has room" {
  log = [
    admitted("acme/ann", 0, weight: 2),
    admitted("acme/bob", 1),
    refused("acme/cy", 2),
    refused("zen/di", 2),
  ]
  expect needless(log, [per_user]) == [2, 3]

  report = audit(log, [per_user, per_tenant], :complete)
  expect report.needless_refusals == [3]
  expect excuses(report) == [[], [2]]
}

test "a limit that's shared by a group or through another key justifies a refusal" {
  rule = Rule.per_window(1, 1s)
  partners = Limit { name: "partners", scope: :group(["ann", "bob"]), rule }
  expect needless([admitted("ann", 0), refused("bob", 1), refused("cy", 1)], [per_user, partners])
    == [2]

  log = [
    Decision { ..admitted("ann", 0), keys: ["ann", "ip/10.0.0.1"] },
    Decision { ..refused("bob", 1), keys: ["bob", "ip/10.0.0.1"] },
    Decision { ..refused("bob", 1), keys: ["bob", "ip/10.0.0.2"] },
  ]

  expect needless(log, [Limit { name: "address", scope: :each_under("ip"), rule }]) == [2]
}

test "a refusal isn't needless if the times could fall so that the limit was full" {
  full = admitted("ann", 0, weight: 2)
  expect needless([full, refused("ann", 1000)], [per_user]) == [1]
  expect needless([full, refused("ann", 1000, 1us)], [per_user]) == []
  expect needless([refused("ann", -1), full], [per_user]) == [0]
  expect needless([refused("ann", 0), full], [per_user]) == []

  // The limit had room at both ends of this one's span, but not in the middle.
  expect needless([full, refused("ann", 0, 1h)], [per_user]) == []
}

test "traffic from outside the log could justify a refusal near its ends" {
  log = [-5, 0, 998, 999, 5000, 5001].map(ms => refused("ann", ms))
  expect needless(log, [per_user]).size == 6
  expect needless(log, [per_user], :during(during(-1, 5000))) == [3, 4]

  // A bucket that was empty just before the log has its first token a second later.
  bucket = Limit { ..per_user, rule: Rule.token_bucket(1, 1s, 50) }
  expect needless(log, [bucket], :during(during(-1, 5000))) == [3, 4]
}

test "decisions that no limit covers are pointed out" {
  log = [admitted("acme", 0), admitted("amce", 0), refused("amce", 1)]
  report = audit(log, [Limit { ..per_user, scope: :key("acme") }], :complete)
  expect report.unlimited == [1, 2]
  expect report.needless_refusals == [2]
}

test "with no limits, every decision is unlimited and every refusal is needless" {
  report = audit([admitted_at("12:00:00"), refused_at("12:00:00")], [], :complete)
  expect report.findings == []
  expect (report.needless_refusals, report.unlimited) == ([1], [0, 1])
}

test "a refusal of weight 0 is only justified while a window or a quota is overdrawn" {
  rules = [Rule.per_window(2, 1m), Rule.quota(2, Resets.fixed(1m)), Rule.token_bucket(2, 1m, 2)]
  limits = rules.map(rule => each_key(rule))
  refusals = ["12:00:40", "12:01:10", "12:01:30"].map(time => refused_at(time, weight: 0))
  report = audit(refusals + [admitted_at("12:00:30", weight: 3)], limits, :complete)
  expect excuses(report) == [[0, 1], [0], []] and report.needless_refusals == [2]
  expect needless(refusals + [admitted_at("12:00:30", weight: 2)], limits) == [0, 1, 2]
}

test "a refusal is needless just when it would have fit wherever the times fall" (
  small: SmallRule,
  charges: SmallCharges,
  refusal: SmallCharge,
) {
  log = [refusal.decision("ann", :refused)]
    + charges.map(charge => charge.decision("ann", :admitted))
  always_fits = placements(charges).all(events => {
    refusal.ticks().all(now => small.has_room(events, now, refusal.weight))
  })

  expect needless(log, [Limit { ..per_user, rule: small.rule() }])
    == if always_fits { [0] } else { [] }
}
