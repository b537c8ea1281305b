// Audits of excerpts, from logs that are written by hand.
import zone { Zone }
import ./rateaudit { Coverage, Decision, Resets, Rule, Span, TooHeavy }
import ./core/logs { admitted_at, between, refused_at, until, utc }
import ./core/reports { each_key, needless }

test "nothing comes before an excerpt's open start" {
  trial = each(Rule.token_bucket(0, 1s, 100), Rule.per_window(100, 1us * Int.max_value()))
  log = [admitted_at("10:00:00"), refused_at("11:00:00"), refused_at("13:00:00")]
  expect needless(log, [each_key(trial)], :during(Span.through(utc("12:00:00")))) == [1]
  expect needless(log, [each_key(trial)], :during(Span.all_time())) == [1, 2]
  expect needless(log, [each_key(trial)], :during(Span.since(utc("09:00:00")))) == []
}

test "nothing comes after an excerpt's open end" {
  log = [Decision { ..refused_at("11:00:00"), time: Span.since(utc("11:00:00")) }]
  limits = [each_key(Rule.per_window(100, 1m))]
  expect needless(log, limits, :during(Span.since(utc("09:00:00")))) == [0]
  expect needless(log, limits, :during(between("09:00:00", "12:00:00"))) == []
}

test "a limit can be the largest weight that there is" {
  (day, largest) = (Coverage.during(until("00:00:00", "2027-01-09T00:00:00")), Int.max_value())
  log = [admitted_at("13:00:00"), refused_at("14:00:00"), refused_at("00:00:30")]
  each_minute = Rule.per_window(largest, 1m)
  expect needless(log[..2], [each_key(each_minute, Span.since(utc("12:00:00")))], day) == [1]
  expect needless(log, [each_key(each_minute)], day) == [1]
  expect needless(log, [each_key(Rule.quota(largest, Resets.daily(Zone.new_utc())))], day) == [1, 2]
  expect needless(log, [each_key(Rule.token_bucket(1, 1s, largest))], day) == [1, 2]

  heavy = List.filled(2, admitted_at("13:00:00", weight: largest))
  expect needless(heavy + log[1..], [each_key(each_minute)], day) fails TooHeavy {}
}

test "a refusal of weight 0 needs an admission on top of what an excerpt left out" {
  log = ["12:00:10", "12:00:30", "12:01:00"].map(time => refused_at(time, weight: 0))
    + [admitted_at("12:00:20")]
  limits = [each_key(Rule.per_window(2, 1m))]
  expect needless(log, limits, :during(between("12:00:00", "13:00:00"))) == [0, 2]
}
