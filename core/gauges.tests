import ./model { SmallCharges, SmallRule, Tick, placements, tick, ticks }

test "a window holds the charges that could fall in it" {
  charges = [Charge { time: ticks(0, 2), weight: 1 }, Charge { time: ticks(11, 20), weight: 2 }]
  gauge = Gauge(Rule.per_window(9, 10us), Load(charges))
  expect gauge.read(tick(11)) == Reading { span: ticks(2, 11), weight: 3, needed: 3 }
  expect gauge.read(tick(12)) == Reading { span: ticks(12, 12), weight: 2, needed: 2 }
  expect gauge.read(tick(30)).needed == 0
}

test "a bucket's worst period starts when it was last full" {
  charges = [0, 100, 101, 102].map(at => Charge { time: ticks(at, at), weight: 5 })
  gauge = Gauge(Rule.token_bucket(1, 1us, 9), Load(charges))
  expect gauge.read(tick(102)) == Reading { span: ticks(100, 102), weight: 15, needed: 13 }
}

test "a reading is the most that any times could give" (
  rule: SmallRule,
  charges: SmallCharges,
  now: Tick,
) {
  gauge = Gauge(rule.rule(), Load(charges.map(charge => charge.charge())))
  worlds = placements(charges)
  expect gauge.read(tick(now)).needed == worlds.map(events => rule.in_use(events, now)).max()

  highest = gauge.readings().map(reading => reading.needed).max() else 0
  expect highest == worlds.map(events => rule.most_in_use(events)).max()
}
