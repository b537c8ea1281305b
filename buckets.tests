// Audits under token buckets, from logs that are written by hand.
import ./rateaudit { Resets, Rule }
import ./core/logs { admitted_at, between, refused_at }
import ./core/reports { excesses, judged }

test "an overrun only leaves a bucket empty, and is still a violation of its whole weight" {
  log = [
    admitted_at("12:00:00", weight: 1_000_000),
    refused_at("12:00:00.5"),
    refused_at("12:00:09", weight: 10),
    refused_at("12:00:01"),
    refused_at("12:00:10", weight: 10),
    refused_at("2027-01-10T12:00:00"),
    refused_at("12:00:00", weight: 0),
  ]

  finding = judged(log, Rule.token_bucket(1, 1s, 10))
  expect finding.justifiable_refusals == [1, 2]
  expect excesses(finding) == [(:definite, 1_000_000, 10)]
  expect finding.tightest.capacity() == 1_000_000
}

test "an excerpt and the whole log agree about a refusal that's long after an overrun" {
  rule = Rule.token_bucket(1, 1m, 3)
  log = [refused_at("12:10:00"), admitted_at("11:59:59", weight: 100)]
  expect judged(log, rule).justifiable_refusals == []
  expect judged(log[..1], rule, :during(between("12:00:00", "13:00:00"))).justifiable_refusals == []
}

test "before an excerpt a bucket is at worst empty, even if the log has admissions there" {
  log = [admitted_at("11:59:59", weight: 3), refused_at("12:00:30"), refused_at("12:03:20")]
  finding = judged(log, Rule.token_bucket(1, 1m, 3), :during(between("12:00:00", "13:00:00")))
  expect finding.justifiable_refusals == [1]
}

test "an overrun at a vague time could have emptied the bucket at the end of that time" {
  log = [admitted_at("12:00:00", "12:05:00", 100), admitted_at("12:06:00")]
    + ["12:05:59", "12:06:30", "12:07:00"].map(time => refused_at(time))
  expect judged(log, Rule.token_bucket(1, 1m, 3)).justifiable_refusals == [2, 3]
}

test "a bucket refills continuously, so one that's filled right up on the clock is a quota" {
  log = ["12:00:59", "12:01:00"].map(time => admitted_at(time, weight: 100))
  expect excesses(judged(log, Rule.token_bucket(100, 1m, 100))) == [(:definite, 200, 101)]
  expect excesses(judged(log, Rule.quota(100, Resets.fixed(1m)))) == []
}

test "steady traffic makes two overruns one violation" {
  rule = Rule.token_bucket(1, 1m, 3)
  log = [admitted_at("12:00:00", weight: 5), admitted_at("13:00:00", weight: 4)]
  expect excesses(judged(log, rule)) == [(:definite, 5, 3), (:definite, 4, 3)]

  steady = List.filled_by(59, n => admitted_at("12:{(n + 1).zero_pad(2)}:00"))
  finding = judged(log + steady, rule)
  expect excesses(finding) == [(:definite, 68, 63)]
  expect finding.violations[0].period == between("12:00:00", "13:00:00")
  expect finding.tightest.capacity() == 8
}
