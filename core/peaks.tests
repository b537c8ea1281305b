import ./logs { admitted, during, refused }
import ./model { SmallCharges, SmallRule, placements }

test "each pool's heaviest window is listed, heaviest first" {
  log = [
    admitted("ann", 0),
    admitted("bob", 2500, weight: 4),
    admitted("ann", 1900),
    refused("ann", 1901),
    admitted("ann", 1000, weight: 2),
    refused("cy", 0),
  ]

  peaks = heaviest_windows(log, :each_key, 1s)
  expect peaks.map(peak => peak.pool) == ["bob", "ann"]
  burst = Burst { span: during(1000, 1900), admissions: [2, 4], weight: 3, needed: 3 }
  expect peaks[1] == Peak { pool: "ann", certain: burst, possible: burst }
  expect heaviest_windows(log, :everyone, 1s)[0].certain.admissions == [1, 2]
}

test "uncertain times give a range for the heaviest window" {
  log = [admitted("ann", 0, 10ms), admitted("ann", 500, 10ms), admitted("ann", 1000, 10ms)]
  peak = heaviest_windows(log, :everyone, 1s)[0]
  expect peak.certain == Burst { span: during(-10, 510), admissions: [0, 1], weight: 2, needed: 2 }
  expect peak.possible
    == Burst { span: during(10, 990), admissions: [0, 1, 2], weight: 3, needed: 3 }
}

test "times that are vaguer than the window still give a useful lower bound" {
  log = [admitted("ann", 0), admitted("ann", 900_000)]
    + List.filled(250, admitted("ann", 60_000, 900ms))
  peak = heaviest_windows(log, :everyone, 1s)[0]
  expect (peak.certain.weight, peak.certain.needed, peak.possible.needed) == (250, 125, 250)
}

test "a faster sustained rate needs a smaller burst" {
  log = List.filled_by(11, n => admitted("ann", n * 100)) + [admitted("bob", 0, weight: 2)]
  rates = [0, 1, 5, 10].map(weight => Rate { weight, per: 1s })
  allowances = burst_allowances(log, :each_key, rates)
  expect allowances.map(each => (each.at_least, each.at_most))
    == [(11, 11), (10, 10), (6, 6), (2, 2)]
  expect allowances.map(each => each.worst?.pool else "") == ["ann", "ann", "ann", "bob"]
}

test "no traffic needs no allowance" {
  rate = Rate { weight: 1, per: 1s }
  expect heaviest_windows([], :everyone, 1s) == []
  expect burst_allowances([], :everyone, [rate])
    == [Allowance { rate, at_least: 0, at_most: 0, worst: none }]
}

test "a peak brackets what every choice of times needs" (small: SmallRule, charges: SmallCharges) {
  log = charges.map(charge => charge.decision("ann", :admitted))
  rate = small.rule().rate()
  found = match small.kind {
    :window => heaviest_windows(log, :each_key, rate.per).first()
    :bucket => burst_allowances(log, :each_key, [rate])[0].worst
    :quota => measure(
      Traffic("ann", log, List.filled_by(log.size, at => at), Span.all_time()),
      small.rule(),
    )
  }

  expect (found is none) == log.is_empty()
  peak = found else return
  needs = placements(charges).map(events => small.most_in_use(events))
  expect peak.possible.needed == needs.max()
  expect needs.all(needed => peak.certain.needed <= needed)
  if charges.all(charge => charge.slack == 0) { expect peak.certain.needed == peak.possible.needed }

  for burst in [peak.certain, peak.possible] {
    expect burst.admissions.sum(at => Int(log[at].weight)) == burst.weight
  }

  expect peak.certain.admissions.all(at => peak.certain.span.contains(log[at].time))
  expect peak.possible.admissions.all(at => peak.possible.span.overlaps(log[at].time))
}
