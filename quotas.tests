// Audits under quotas, from logs that are written by hand.
import zone { Zone }
import ./rateaudit { Decision, Limit, Resets, Rule, Span, Weight, audit, statement_of_use }
import ./core/logs { admitted_at, between, refused_at, until, utc, zone_named }
import ./core/reports { each_key, excesses, excuses, judged, needless }

fn each_minute(weight: Weight) -> Rule { Rule.quota(weight, Resets.fixed(1m)) }

fn stated(log: [Decision], resets: Resets) -> List<(Span, Weight, Weight)> {
  statement_of_use(log, :each_key, resets).map(line => (line.period, line.at_least, line.at_most))
}

test "a quota can be spent on both sides of a reset, and each overfilled period is a violation" {
  log = List.filled(100, admitted_at("10:00:59")) + List.filled(100, admitted_at("10:01:00"))
  limits = [each_key(each_minute(100)), each_key(Rule.per_window(100, 1m))]
  report = audit(log, limits, :complete)
  expect report.findings.map(excesses) == [[], [(:definite, 200, 100)]]
  expect report.findings[0].tightest == each_minute(100)

  over = judged(log + [admitted_at("10:00:30"), admitted_at("10:01:30")], each_minute(100))
  expect excesses(over) == [(:definite, 101, 100), (:definite, 101, 100)]
  expect over.violations.map(each => (each.period, each.burst.admissions.size))
    == [(until("10:00:00", "10:01:00"), 101), (until("10:01:00", "10:02:00"), 101)]
}

test "an admission that straddles a reset fell in one period or the other" {
  log = List.filled(2, admitted_at("10:00:10")) + [admitted_at("10:00:59", "10:01:01")]
  finding = judged(log, each_minute(2))
  expect excesses(finding) == [(:possible, 3, 2)]
  expect finding.tightest == each_minute(3)

  (first, second) = (until("10:00:00", "10:01:00"), until("10:01:00", "10:02:00"))
  peak = finding.peaks[0]
  expect (peak.certain.needed, peak.possible.needed) == (2, 3)
  expect (peak.certain.span, peak.possible.span) == (first, first)
  expect stated(log, Resets.fixed(1m)) == [(first, 2, 3), (second, 0, 1)]

  both_full = judged(log + List.filled(2, admitted_at("10:01:30")), each_minute(2))
  expect excesses(both_full) == [(:definite, 5, 4)]
  expect both_full.violations[0].burst.admissions == [0, 1, 2, 3, 4]
}

test "a quota only justifies a refusal from when it's spent until it resets" {
  log = ["10:00:05", "10:00:50", "10:01:00"].map(time => refused_at(time))
    + [refused_at("10:00:59", "10:01:01")]
    + List.filled(2, admitted_at("10:00:10"))
  report = audit(log, [each_key(each_minute(2))], :complete)
  expect (report.needless_refusals, report.findings[0].justifiable_refusals) == ([0, 2], [1, 3])
}

test "in an excerpt, the quota may be spent until the first reset" {
  log = ["10:00:59", "10:01:00", "10:05:01"].map(time => refused_at(time))
  limits = [each_key(each_minute(2))]
  expect needless(log, limits, :during(between("10:00:30", "10:05:00"))) == [1]
  expect needless(log, limits, :during(between("10:00:00", "10:05:00"))) == [0, 1]
}

test "a tenant's daily quota comes back early on a day of 23 hours" {
  log = [
    admitted_at("2027-03-14T08:00:00", weight: 10, key: "acme/ann"),
    refused_at("2027-03-15T06:59:59", key: "acme/bob"),
    refused_at("2027-03-15T07:00:00", key: "acme/bob"),
    refused_at("2027-03-15T06:59:59", key: "zen/cy"),
  ]

  daily = Rule.quota(10, Resets.daily(zone_named("America/Los_Angeles")))
  limits = [
    each_key(Rule.per_window(20, 1s)),
    Limit { name: "", scope: :each_under(""), rule: daily },
  ]
  report = audit(log, limits, :complete)
  expect report.findings.map(excesses) == [[], []]
  expect excuses(report) == [[], [1]]
  expect report.needless_refusals == [2, 3]
}

test "a quota from the 31st resets on the last day of a shorter month" {
  log = [
    admitted_at("2027-01-31T00:00:00", weight: 10),
    admitted_at("2027-02-27T23:59:59"),
    admitted_at("2027-02-28T00:00:00", weight: 10),
    admitted_at("2027-03-31T00:00:00", weight: 10),
  ]

  resets = Resets.monthly(31, Zone.new_utc())
  finding = judged(log, Rule.quota(10, resets))
  expect excesses(finding) == [(:definite, 11, 10)]
  expect finding.violations[0].period == until("2027-01-31T00:00:00", "2027-02-28T00:00:00")
  expect stated(log, resets) == [
    (finding.violations[0].period, 11, 11),
    (until("2027-02-28T00:00:00", "2027-03-31T00:00:00"), 10, 10),
    (until("2027-03-31T00:00:00", "2027-04-30T00:00:00"), 10, 10),
  ]
}

test "a vague time can span billions of periods" {
  vague = admitted_at("2000-01-01T00:00:00", "2100-01-01T00:00:00")
  log = [admitted_at("10:00:00"), vague]
  seconds = Resets.fixed(1s)
  expect excesses(judged(log, Rule.quota(1, seconds))) == [(:possible, 2, 1)]
  expect stated(log, seconds) == [
    (until("2000-01-01T00:00:00", "2000-01-01T00:00:01"), 0, 1),
    (until("10:00:00", "10:00:01"), 1, 2),
    (until("2100-01-01T00:00:00", "2100-01-01T00:00:01"), 0, 1),
  ]

  heavy = judged([log[0], Decision { ..vague, weight: 2 }], Rule.quota(1, seconds))
  expect heavy.violations.map(each => (each.certainty, each.burst.admissions)) == [(:definite, [1])]
}

test "resets come long before the moment that's given" {
  rule = Rule.quota(1, Resets.fixed(1h, utc("2030-01-01T00:15:00")))
  log = ["1969-12-31T23:14:59", "1969-12-31T23:15:00", "1970-01-01T00:14:59"].map(
    time => admitted_at(time)
  )
  expect judged(log[..2], rule).violations == []
  expect judged(log, rule).violations.map(each => (each.certainty, each.burst.admissions))
    == [(:definite, [1, 2])]
}

test "a day that the clocks skip adds no quota to a run" {
  log = List.filled(3, admitted_at("2011-12-30T09:00:00", "2011-12-30T11:00:00"))
  rule = Rule.quota(1, Resets.daily(zone_named("Pacific/Apia")))
  expect excesses(judged(log, rule)) == [(:definite, 3, 2)]
}

test "neither debt nor unused allowance carries over" {
  log = [
    admitted_at("10:00:00", weight: 50),
    refused_at("10:01:00"),
    admitted_at("10:09:00", weight: 3),
  ]
  expect needless(log, [each_key(each_minute(2))]) == [1]
  expect excesses(judged(log, each_minute(2))) == [(:definite, 50, 2), (:definite, 3, 2)]
}

test "a quota of 0 justifies every refusal, and admits only a weight of 0" {
  log = [refused_at("10:00:00"), admitted_at("10:01:00", weight: 0), admitted_at("10:02:00")]
  expect needless(log, [each_key(each_minute(0))]) == []
  expect excesses(judged(log, each_minute(0))) == [(:definite, 1, 0)]
}
