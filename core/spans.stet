// Stretches of time, which stand both for an uncertain time and for a period of traffic.

// The ends of time. A Moment is never further than this from 1970, in microseconds.
internal const last_micros = 1 << 59
internal const first_micros = -last_micros

// Every microsecond from `from` through `to`, including both.
pub data Span { from: Moment, to: Moment } where from <= to

// A time that's known exactly.
pub fn Span.exactly(time: Moment) -> Span { Span { from: time, to: time } }

// A time from a clock that may be off by `uncertainty` in either direction.
pub fn Span.around(time: Moment, uncertainty: Duration) -> Span {
  require uncertainty >= 0s

  Span { from: time - uncertainty, to: time + uncertainty }
}

// A time that was rounded down, as in a log that only keeps whole seconds.
pub fn Span.truncated(time: Moment, precision: Duration) -> Span {
  require precision > 0s

  Span { from: time, to: time + (precision - 1us) }
}

// Every Moment that there is. Arithmetic on a Moment stops at the ends of its range.
pub fn Span.all_time() -> Span { Span.around(Moment.epoch(), 1us * Int.max_value()) }

// This moment and every later one.
pub fn Span.since(from: Moment) -> Span { Span { from, to: Span.all_time().to } }

// This moment and every earlier one.
pub fn Span.through(to: Moment) -> Span { Span { from: Span.all_time().from, to } }

pub fn Span.length(self) -> Duration { @to - @from }

pub fn Span.contains(self, other: Span) -> Bool { @from <= other.from and other.to <= @to }

pub fn Span.overlaps(self, other: Span) -> Bool { @from <= other.to and other.from <= @to }

// The moments that are in both spans.
internal fn Span.cut_to(self, other: Span) -> Span {
  require @overlaps(other)

  Span { from: max(@from, other.from), to: min(@to, other.to) }
}

Span is Shown {
  fn text(self) -> Text {
    if @from == @to { "{@from}" } else { "{@from} to {@to}" }
  }
}
