import ./logs { until, utc }

test "a reset is the first moment of its period" {
  minutes = Resets.fixed(1m)
  expect minutes.period_at(utc("10:00:59.999999")).span == until("10:00:00", "10:01:00")
  expect minutes.period_at(utc("10:01:00")).span == until("10:01:00", "10:02:00")
  expect minutes.periods_in(until("10:00:59", "10:03:00")) == 3
}

test "fixed resets come before their anchor too, and before 1970" {
  hours = Resets.fixed(1h, utc("2030-01-01T00:15:00"))
  expect hours.period_at(utc("1969-12-31T23:14:59")).span
    == until("1969-12-31T22:15:00", "1969-12-31T23:15:00")
  expect "{hours}" == "every 3600s from 2030-01-01T00:15:00.000Z"
}

test "periods reach the ends of time, however short or long they are" {
  always = Span.all_time()
  anchor = each(always.from, always.to)
  expect Resets.fixed(1us, anchor).periods_in(always) == (1 << 60) + 1
  expect Resets.fixed(always.length(), anchor).periods_in(always) == 2
}

test "each fixed period is followed at once by the next" (interval: Interval, time: Moment) {
  resets = Resets.fixed(interval.length, interval.anchor)
  period = resets.period_at(time)
  expect period.span.contains(Span.exactly(time))
  expect resets.period_at(period.span.from) == period and resets.period_at(period.span.to) == period
  if period.span.to == Span.all_time().to { return }

  next = resets.period_at(period.span.to + 1us)
  expect (next.number, next.span.from) == (period.number + 1, period.span.to + 1us)
  expect (next.span.from - interval.anchor) % interval.length == 0s
  if period.span.from > Span.all_time().from {
    expect next.span.from - period.span.from == interval.length
  }
}
