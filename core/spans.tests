fn at(ms: Int) -> Moment { Moment.from_ms(ms) }

test "an uncertain time reaches equally far each way" {
  expect Span.around(at(100), 5ms) == Span { from: at(95), to: at(105) }
  expect Span.around(at(100), 0s) == Span.exactly(at(100))
}

test "a truncated time stops short of the next tick" {
  second = Span.truncated(at(1000), 1s)
  expect second.from == at(1000)
  expect not second.overlaps(Span.exactly(at(2000)))
  expect second.contains(Span.exactly(at(2000) - 1us))
}

test "a span includes both of its ends" {
  span = Span { from: at(0), to: at(10) }
  expect span.contains(span)
  expect span.overlaps(Span.around(at(15), 5ms))
  expect not span.contains(Span.around(at(10), 1us))
}

test "an open span has its one end, and all the time on one side of it" (
  end: Moment,
  time: Moment,
) {
  expect Span.since(end).contains(Span.exactly(time)) == (end <= time)
  expect Span.through(end).contains(Span.exactly(time)) == (time <= end)
  expect Span.since(end).cut_to(Span.through(end)) == Span.exactly(end)
}

test "a span is cut to what it shares with another" {
  span = Span { from: at(0), to: at(10) }
  expect span.cut_to(Span.all_time()) == span
  expect span.cut_to(Span.since(at(4))) == Span { from: at(4), to: at(10) }
  expect span.cut_to(Span.through(at(4))) == Span { from: at(0), to: at(4) }
}

test "the ends of time are those of a Moment's range" {
  always = Span.all_time()
  expect (always.from.micros(), always.to.micros()) == (first_micros, last_micros)
}
