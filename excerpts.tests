// Audits of excerpts, from logs that are written by hand.
import ./rateaudit { Coverage, Decision, Limit, Rule, Span, audit }
import ./core/model { admitted_at, between, refused_at, utc }

fn needless(log: [Decision], rule: Rule, recorded: Span) -> List<Size> {
  audit(log, [Limit { name: "", scope: :each_key, rule }], :during(recorded)).needless_refusals
}

test "nothing comes before an excerpt's open start" {
  trial = each(Rule.token_bucket(0, 1s, 100), Rule.per_window(100, 1us * Int.max_value()))
  log = [admitted_at("10:00:00"), refused_at("11:00:00"), refused_at("13:00:00")]
  expect needless(log, trial, Span.through(utc("12:00:00"))) == [1]
  expect needless(log, trial, Span.all_time()) == [1, 2]
  expect needless(log, trial, Span.since(utc("09:00:00"))) == []
}

test "nothing comes after an excerpt's open end" {
  log = [Decision { ..refused_at("11:00:00"), time: Span.since(utc("11:00:00")) }]
  expect needless(log, Rule.per_window(100, 1m), Span.since(utc("09:00:00"))) == [0]
  expect needless(log, Rule.per_window(100, 1m), between("09:00:00", "12:00:00")) == []
}
