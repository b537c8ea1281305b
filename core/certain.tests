import ./ledgers
import ./model { SmallCharges, SmallRule, placements, ticks }

fn highest(readings: [Reading]) -> Int { readings.map(reading => reading.needed).max() else 0 }

fn weight_inside(charges: [Charge], span: Span) -> Int {
  charges.sum(charge => if span.contains(charge.time) { charge.weight } else { 0 })
}

test "a window only counts the charges that can't fall outside it" {
  charges =
    [ticks(0, 2), ticks(1, 10), ticks(3, 30), ticks(7, 9)].map(time => Charge { time, weight: 1 })
  readings = single_windows(Rate { weight: 1, per: 10us }, charges)
  expect readings.map(reading => reading.span) == [ticks(0, 2), ticks(0, 9), ticks(1, 10)]
  expect readings.map(reading => reading.weight) == [1, 2, 2]
}

test "a charge that must share one window or another is found" {
  charges = [ticks(0, 0), ticks(0, 15), ticks(15, 15)].map(time => Charge { time, weight: 1 })
  rule = Rule.per_window(1, 10us)
  expect highest(single_windows(rule.rate(), charges)) == 1
  expect sustained(rule, charges).last() == Reading { span: ticks(0, 15), weight: 3, needed: 2 }
}

test "no reading needs more than the kindest times do" (small: SmallRule, drawn: SmallCharges) {
  rule = small.rule()
  charges = drawn.map(charge => charge.charge()).sorted_by(charge => charge.time.from)
  var readings = sustained(rule, charges)
  if rule is :window(rate) { readings.append(single_windows(rate, charges)) }
  if rule is :quota(quota, resets) {
    readings.append(ledgers.runs(quota, resets, charges, ledgers.ledger(resets, charges)))
  }

  expect readings.all(reading => reading.weight == weight_inside(charges, reading.span))

  readings.append(single_charges(charges))
  least = placements(drawn).map(events => small.most_in_use(events)).min() else 0
  expect highest(readings) <= least
}

test "the searches find the worst of all periods" (small: SmallRule, drawn: SmallCharges) {
  rule = small.rule()
  charges = drawn.map(charge => charge.charge()).sorted_by(charge => charge.time.from)
  var worst = 0
  for from in 0..15 {
    for to in from..15 {
      weight = weight_inside(charges, ticks(from, to))
      if small.kind is :bucket {
        worst = max(worst, weight - small.weight * (to - from) / small.per)
      } else if small.share_a_limit(from, to) {
        worst = max(worst, weight)
      }
    }
  }

  found = match rule {
    :window(rate) => single_windows(rate, charges)
    :bucket(_, _) => sustained(rule, charges)
    :quota(_, resets) =>
      ledgers.ledger(resets, charges).map(entry => Reading(rule, entry.period.span, entry.inside))
  }

  expect highest(found) == worst
}
