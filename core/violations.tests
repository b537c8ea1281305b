import ./logs { admitted, admitted_at, between, during, refused }
import ./model { SmallCharge, SmallCharges, SmallRule, placements, tick }
import ./peaks { heaviest_windows }
import ./reports { accused, excesses, judged, range_of }

test "a limiter that resets on the minute lets twice its limit through" {
  log = List.filled(100, admitted("ann", 59_000, 5ms))
    + List.filled(100, admitted("ann", 61_000, 5ms))
  finding = judged(log, Rule.per_window(100, 1m))
  span = during(58_995, 61_005)
  burst = Burst { span, admissions: List.filled_by(200, at => at), weight: 200, needed: 200 }
  expect finding.violations
    == [Violation { pool: "ann", certainty: :definite, period: span, burst, allowed: 100 }]
  expect finding.tightest == Rule.per_window(200, 1m)
}

test "uncertainty decides whether a violation is definite, possible or absent" {
  rule = Rule.per_window(1, 1s)
  first = admitted("ann", 0)
  expect accused(judged([first, admitted("ann", 1000)], rule)) == []
  expect accused(judged([first, admitted("ann", 1000, 1us)], rule)) == [(:possible, [0, 1])]
  expect accused(judged([first, admitted("ann", 990, 10ms)], rule)) == [(:possible, [0, 1])]
  expect accused(judged([first, admitted("ann", 990, 9999us)], rule)) == [(:definite, [0, 1])]
}

test "refusals and other pools don't count toward a violation" {
  log = [admitted("ann", 0), refused("ann", 1), admitted("bob", 2)]
  expect accused(judged(log, Rule.per_window(1, 1s))) == []
}

test "an admission that's heavier than the limit is a violation whenever it came" {
  for rule in [Rule.per_window(3, 1s), Rule.token_bucket(1, 1s, 3)] {
    log = [admitted("ann", 0, 1h, weight: 4), admitted("ann", 0, 1h, weight: 1)]
    expect accused(judged(log, rule)) == [(:definite, [0])]
    expect judged(log, rule).violations[0].allowed == 3
  }
}

test "a slow leak is definite even if no one window shows it" {
  log = List.filled_by(30, n => admitted("ann", n * 950, 100ms))
  [violation] = judged(log, Rule.per_window(1, 1s)).violations else panic("expected one violation")
  expect violation.certainty == :definite
  expect violation.allowed < violation.burst.weight
}

test "a bucket allows its burst and then its rate" {
  rule = Rule.token_bucket(10, 1s, 3)
  steady =
    List.filled(3, admitted("ann", 0)) + List.filled_by(50, n => admitted("ann", 100 + n * 100))
  expect accused(judged(steady, rule)) == []

  [violation] = judged(steady + [admitted("ann", 5050)], rule).violations else panic("expected one")
  expect (violation.certainty, violation.burst.weight, violation.allowed) == (:definite, 54, 53)
}

test "a long overload is one violation, and separate ones are listed in order" {
  overload = List.filled_by(1000, n => admitted("bob", 10_000 + n * 100))
  log = [admitted("bob", 900_000), admitted("bob", 901_000, 1ms)]
    + overload
    + [admitted("cy", 0), admitted("cy", 1)]
  violations = judged(log, Rule.per_window(1, 1s)).violations
  expect violations.map(each => (each.certainty, each.period, each.burst.weight)) == [
    (:definite, during(0, 1), 2),
    (:definite, during(10_000, 109_900), 10),
    (:possible, during(900_000, 901_001), 2),
  ]
}

test "vague times don't list the same admissions over and over" {
  log = List.filled_by(1000, n => admitted("ann", n * 2, 100ms))
  violations = judged(log, Rule.token_bucket(1000, 1s, 10)).violations
  expect violations.map(violation => violation.certainty) == [:possible]
}

test "an early violation doesn't hide a possible one an hour later" {
  // The steady traffic keeps the bucket from ever filling up again.
  steady = List.filled_by(3550, n => admitted("ann", 50_000 + n * 1000))
  log = List.filled(101, admitted("ann", 0))
    + steady
    + List.filled(150, admitted("ann", 3_700_000, 100s))
  violations = judged(log, Rule.token_bucket(1, 1s, 100)).violations
  expect violations.map(each => (each.certainty, each.period, each.burst.weight))
    == [(:definite, during(0, 0), 101), (:possible, during(3_600_000, 3_800_000), 150)]
}

test "a violation doesn't hide vague traffic that starts within a window of it" {
  log = List.filled(101, admitted("ann", 0)) + List.filled(500, admitted("ann", 359_000, 5m))
  violations = judged(log, Rule.per_window(100, 1m)).violations
  expect violations.map(each => (each.certainty, each.period, each.burst.weight))
    == [(:definite, during(0, 0), 101), (:possible, during(59_000, 659_000), 500)]
}

test "an admission that's heavier than the limit is definite beside another violation" {
  log = [admitted("ann", 0, 1h, weight: 1000), admitted("ann", 0, weight: 3), admitted("ann", 0)]
  for rule in [Rule.per_window(3, 1s), Rule.token_bucket(1, 1s, 3)] {
    expect accused(judged(log, rule)) == [(:definite, [0]), (:definite, [1, 2])]
  }
}

test "a heavy admission with a vague time doesn't hide the bursts around it" {
  log = [admitted("ann", 0, 1h, weight: 2), admitted("ann", 0), admitted("ann", 1000, 1ms)]
  for rule in [Rule.per_window(1, 1s), Rule.token_bucket(1, 1s, 1)] {
    expect accused(judged(log, rule)) == [(:definite, [0]), (:possible, [1, 2])]
  }
}

test "a slow leak is still definite after a spike" {
  log = List.filled_by(3000, n => admitted("ann", n * 950, 100ms)) + [admitted("ann", 0)]
  violations = judged(log, Rule.per_window(1, 1s)).violations
  expect violations.map(each => (each.certainty, each.period))
    == [(:definite, during(-100, 100)), (:definite, during(850, 2_849_150))]
}

test "violations are in order of time and peaks of weight, and then both go by the pool's name" {
  log = [
    admitted_at("12:00:00", weight: 3, key: "zen"),
    admitted_at("12:00:00", weight: 3, key: "bob"),
    admitted_at("11:00:00", weight: 2, key: "cy"),
    admitted_at("11:00:00", "13:00:00", key: "cy"),
  ]

  finding = judged(log, Rule.per_window(2, 1m))
  expect finding.violations.map(each => (each.certainty, each.pool))
    == [(:possible, "cy"), (:definite, "bob"), (:definite, "zen")]
  expect finding.peaks.map(peak => peak.pool) == ["bob", "zen", "cy"]
  expect finding.peaks.map(range_of) == [(3, 3), (3, 3), (2, 3)]
}

test "one very vague time joins separate possible violations" {
  rule = Rule.per_window(100, 1m)
  log = ["01:00:00", "09:00:00", "20:00:00"].map(time => admitted_at(time, weight: 100))
  expect judged(log, rule).violations == []

  finding = judged(log + [admitted_at("00:00:00", "23:00:00")], rule)
  expect excesses(finding) == [(:possible, 101, 100)]
  expect finding.violations[0].period == between("01:00:00", "23:00:00")
}

test "an audit can call a violation possible that the heaviest window shows to be unavoidable" {
  log = List.filled(150, admitted_at("12:00:01", "12:00:02"))
    + List.filled(90, admitted_at("12:00:00.01", "12:00:02"))
  finding = judged(log, Rule.per_window(100, 1s))
  expect excesses(finding) == [(:possible, 240, 100)]
  expect finding.peaks.map(range_of) == [(75, 240)]
  expect heaviest_windows(log, :each_key, 1s).map(range_of) == [(120, 240)]
}

test "violations agree with every way that the times can fall" (
  small: SmallRule,
  charges: SmallCharges,
) {
  log = charges.map(charge => charge.decision("ann", :admitted))
  finding = judged(log, small.rule())
  needs = placements(charges).map(events => small.most_in_use(events))
  expect finding.violations.is_empty() == needs.all(needed => needed <= small.capacity())
  expect finding.tightest.capacity() == needs.max()

  for violation in finding.violations {
    listed = violation.burst.admissions.map(at => charges[at])
    expect Set.of(violation.burst.admissions).size == listed.size
    expect listed.sum(charge => Int(charge.weight)) == violation.burst.weight
    expect violation.burst.weight > violation.allowed
    expect violation.period.contains(violation.burst.span)

    // The listed admissions break the limit with no help from the others.
    breaks = placements(listed).map(events => small.most_in_use(events) > small.capacity())
    expect breaks.has(true)
    if violation.certainty is :definite { expect not breaks.has(false) }
  }
}

test "with exact times, each moment of overload is in a definite violation" (
  small: SmallRule,
  drawn: SmallCharges,
) {
  charges = drawn.map(charge => SmallCharge { ..charge, slack: 0 })
  violations =
    judged(charges.map(charge => charge.decision("ann", :admitted)), small.rule()).violations
  expect violations.all(violation => violation.certainty is :definite)

  events = placements(charges)[0]
  for event in events {
    if small.in_use(events, event.at) > small.capacity() {
      expect violations.count(each => each.period.contains(Span.exactly(tick(event.at)))) == 1
    }
  }
}
