// Audits under limits that start and end, from logs that are written by hand.
import zone { Zone }
import ./rateaudit { Decision, Limit, Resets, Rule, Span, TooHeavy, Weight, audit }
import ./core/logs { admitted_at, between, refused_at, until, utc }
import ./core/reports { accused, each_key, excesses, excuses, needless, range_of, tightest }

fn morning() -> Span { Span.through(utc("11:59:59.999999")) }

fn afternoon() -> Span { Span.since(utc("12:00:00")) }

fn change_of_plan() -> List<Limit> {
  [each_key(Rule.per_window(2, 1m), morning()), each_key(Rule.per_window(5, 1m), afternoon())]
}

fn each_day(weight: Weight) -> Rule { Rule.quota(weight, Resets.daily(Zone.new_utc())) }

// Each of these admits 2 at once, and no more for a minute.
fn one_of_each_kind() -> List<Rule> {
  [Rule.per_window(2, 1m), Rule.token_bucket(1, 1m, 2), each_day(2)]
}

test "each plan only judges the traffic of its own time" {
  log = List.filled(2, admitted_at("11:59:50"))
    + List.filled(5, admitted_at("12:00:00"))
    + [refused_at("11:59:55"), refused_at("12:00:10")]
  report = audit(log, change_of_plan(), :complete)
  expect report.findings.map(accused) == [[], []]
  expect report.findings.map(tightest) == [2, 5]
  expect excuses(report) == [[7], [8]] and report.needless_refusals == []
}

test "a limit counts its last microsecond, and the next one takes over nothing" {
  log = List.filled(2, admitted_at("11:59:50"))
    + [admitted_at("11:59:59.999999"), refused_at("12:00:10")]
  report = audit(log, change_of_plan(), :complete)
  expect report.findings.map(accused) == [[(:definite, [0, 1, 2])], []]
  expect report.findings[1].peaks == [] and tightest(report.findings[1]) == 0
  expect report.needless_refusals == [3]
}

test "a bucket starts full, and ignores the traffic before and after it" {
  log = List.filled(10, admitted_at("11:59:59"))
    + List.filled(3, admitted_at("12:00:00"))
    + List.filled(10, admitted_at("13:00:01"))
    + [refused_at("12:00:30"), refused_at("13:00:02")]
  limit = each_key(Rule.token_bucket(1, 1m, 3), between("12:00:00", "13:00:00"))
  report = audit(log, [limit], :complete)
  expect accused(report.findings[0]) == [] and tightest(report.findings[0]) == 3
  expect excuses(report) == [[23]] and report.needless_refusals == [24]
  expect report.unlimited == List.filled_by(10, n => n) + List.filled_by(10, n => 13 + n) + [24]
}

test "a quota that starts at noon allows its whole weight, and its violations give the whole day" {
  log = [admitted_at("09:00:00", weight: 8), admitted_at("15:00:00", weight: 10)]
  limits = [each_key(each_day(10), afternoon())]
  expect audit(log, limits, :complete).findings[0].violations == []

  finding = audit(log + [admitted_at("16:00:00")], limits, :complete).findings[0]
  expect accused(finding) == [(:definite, [1, 2])]
  violation = finding.violations[0]
  expect (violation.burst.weight, violation.allowed) == (11, 10)
  expect violation.period == until("00:00:00", "2027-01-09T00:00:00")
}

test "a parent's limit goes on after its child's has ended" {
  log = ["11:59:50", "11:59:50", "12:00:05"].map(time => admitted_at(time, key: "acme/ann"))
    + ["acme/ann", "zen/cy"].map(key => refused_at("12:00:10", key: key))
  limits = [
    each_key(Rule.per_window(2, 1m), morning()),
    Limit { name: "", scope: :each_under(""), rule: Rule.per_window(3, 1m) },
  ]

  report = audit(log, limits, :complete)
  expect report.findings.map(accused) == [[], []]
  expect excuses(report) == [[], [3]]
  expect (report.needless_refusals, report.unlimited) == ([4], [])
}

test "a group's limits take turns, and each counts a decision once" {
  limits = List.filled_by(3, turn => Limit {
    name: "",
    scope: :group(["acme", "zen"]),
    rule: Rule.per_window(2, 1m),
    in_force: Span.truncated(utc("10:00:00") + turn * 1h, 1h),
  })

  log = [
    Decision { ..admitted_at("10:30:00", weight: 2), keys: ["acme/ann", "zen"] },
    admitted_at("11:30:00", weight: 3, key: "acme"),
    admitted_at("11:30:00", key: "acmeco"),
    refused_at("11:30:30", key: "zen/cy"),
    refused_at("12:30:00", key: "zen"),
    refused_at("13:00:00", key: "acme"),
  ]

  report = audit(log, limits, :complete)
  expect report.findings.map(tightest) == [2, 3, 0]
  expect report.findings.map(excesses) == [[], [(:definite, 3, 2)], []]
  expect (report.needless_refusals, report.unlimited) == ([4, 5], [2, 5])
}

fn is_needless_in_excerpt(refusal: Str, rule: Rule, in_force: Span) -> Bool {
  excerpt = between("12:00:00", "13:00:00")
  needless([refused_at(refusal)], [each_key(rule, in_force)], :during(excerpt)) == [0]
}

test "in an excerpt, only a limit that came into force earlier may already be spent" {
  rule = each(one_of_each_kind())
  expect is_needless_in_excerpt("12:00:20", rule, Span.since(utc("12:00:00")))
  expect is_needless_in_excerpt("12:00:20", rule, Span.since(utc("12:00:10")))
  expect not is_needless_in_excerpt("12:00:20", rule, Span.since(utc("11:59:59")))
  expect not is_needless_in_excerpt("12:00:20", rule, Span.since(utc("11:59:59.999999")))
}

test "what an excerpt left out only justifies a refusal while the limit is in force" {
  rule = each(one_of_each_kind())
  expect is_needless_in_excerpt("12:00:20", rule, morning())
  expect is_needless_in_excerpt("11:59:59", rule, afternoon())
  expect is_needless_in_excerpt("13:00:01", rule, between("12:00:00", "13:00:00"))

  // Admissions that the log doesn't have could have spent it at the very moment that it started.
  expect not is_needless_in_excerpt("14:00:00", rule, Span.since(utc("14:00:00")))
}

test "a refusal that straddles a limit's end is only justified by the time before it" {
  limits = [each_key(each(one_of_each_kind()), morning())]
  refusal = refused_at("11:59:59", "12:00:02")
  full = audit([refusal, admitted_at("11:59:59.999999", weight: 2)], limits, :complete)
  expect (full.needless_refusals, full.unlimited) == ([], [])

  too_late = audit([refusal, admitted_at("12:00:00", weight: 2)], limits, :complete)
  expect (too_late.needless_refusals, too_late.unlimited) == ([0], [1])
}

test "an admission that straddles a limit's start could have spent it" {
  log = [admitted_at("11:00:00", "12:00:00", 2), refused_at("12:00:10")]
  expect excuses(audit(log, [each_key(each(one_of_each_kind()), afternoon())], :complete)) == [[1]]
}

test "an admission that straddles a limit's start only makes a possible violation" {
  straddler = admitted_at("11:59:59", "12:00:01")
  limits = [each_key(each(one_of_each_kind()), afternoon())]
  finding =
    audit([straddler] + List.filled(2, admitted_at("12:00:01")), limits, :complete).findings[0]
  expect accused(finding) == [(:possible, [0, 1, 2])]
  expect finding.peaks.map(range_of) == [(2, 3)] and tightest(finding) == 3

  // It isn't listed as evidence, even where a quota's period has all of its time.
  over = audit([straddler] + List.filled(3, admitted_at("12:00:01")), limits, :complete).findings[0]
  expect accused(over)[0] == (:definite, [1, 2, 3])
  expect over.peaks.map(range_of) == [(3, 4)]
}

test "a heavy admission that straddles a change of plan could have broken either" {
  report = audit([admitted_at("11:59:59", "12:00:01", 9)], change_of_plan(), :complete)
  expect report.findings.map(accused) == [[(:possible, [0])], [(:possible, [0])]]
  expect report.findings.map(finding => finding.violations[0].period)
    == [until("11:59:59", "12:00:00"), between("12:00:00", "12:00:01")]
  for finding in report.findings {
    expect finding.peaks.map(range_of) == [(0, 9)]
    expect finding.peaks[0].certain.admissions == []
  }
}

test "a quota isn't accused for a period that ended before it came into force" {
  log = [admitted_at("2027-01-07T23:59:59", "00:00:01", 3)]
  limit = each_key(each_day(2), Span.since(utc("00:00:00")))
  expect audit(log, [limit], :complete).findings[0].violations.map(each => each.period)
    == [until("00:00:00", "2027-01-09T00:00:00")]
}

test "weight that a limit doesn't count can't be too heavy for it" {
  log = [admitted_at("11:00:00", weight: Int.max_value()), admitted_at("13:00:00")]
  expect audit(log, change_of_plan(), :complete).findings.map(tightest) == [Int.max_value(), 1]
  expect audit(
    log + [admitted_at("11:00:00", "13:00:00")],
    change_of_plan(),
    :complete,
  ) fails TooHeavy {}
}

test "a limit with no span is in force at every moment" (time: Span) {
  limit = Limit { name: "", scope: :each_key, rule: Rule.per_window(0, 1m) }
  ends = [Span.all_time().from, Span.all_time().to].map(end => Span.exactly(end))
  for each_time in ends + [time] {
    report = audit([Decision { ..admitted_at("12:00:00"), time: each_time }], [limit], :complete)
    expect accused(report.findings[0]) == [(:definite, [0])] and report.unlimited == []
  }
}
