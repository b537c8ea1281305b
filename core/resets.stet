// When a quota is given back, which divides all time into periods.
part proofs/resets

import time
import zone { Zone }
import ./calendars { Calendar, numbers_rise }
import ./meaning { is_period, is_reset_between }
import ./spans { Span, first_micros, last_micros }

pub type Resets { internal schedule: Schedule }

Resets is Equal

internal type Schedule = interval(Interval) | calendar(Calendar)

// A reset at `anchor`, and at every `length` before and after it.
internal data Interval { length: Duration, anchor: Moment } where length > 0s

// There are no more periods than Moments.
internal type PeriodNumber = Int where first_micros <= it <= last_micros

// From one reset to just before the next. Each period's number is one more than the last's, so
// periods can be counted without visiting them.
internal data Period { number: PeriodNumber, span: Span }

// Resets at `anchor`, and at every `length` before and after it. With the default, a length of 1m
// or 1h gives the minutes or the hours of UTC.
pub fn Resets.fixed(length: Duration, anchor: Moment = Moment.epoch()) -> Resets {
  require length > 0s

  Resets { schedule: :interval(Interval { length, anchor }) }
}

// Resets at the start of each day in this zone, in the years 1 to 9998.
pub fn Resets.daily(zone: Zone) -> Resets { Resets { schedule: :calendar(Calendar(zone, :daily)) } }

// Resets at the start of this day of each month in this zone, in the years 1 to 9998. A month
// without that day resets on its last.
pub fn Resets.monthly(day: time.Day, zone: Zone) -> Resets {
  Resets { schedule: :calendar(Calendar(zone, :monthly(day))) }
}

internal fn Resets.period_at(self, time: Moment) -> Period {
  claim result.span.from <= time <= result.span.to and is_period(result.span, self)

  match @schedule {
    :interval(interval) => interval.period_at(time)
    :calendar(calendar) => calendar.period_at(time)
  }
}

// How many periods the span reaches into.
internal fn Resets.periods_in(self, span: Span) -> Int {
  claim result >= 1
  claim (result > 1) == is_reset_between(self, span.from.micros(), span.to.micros())
  claim result == @period_at(span.to).number - @period_at(span.from).number + 1

  proof periods_are_in_order(self, span.from, span.to)
  first = @period_at(span.from)
  if span.to <= first.span.to { 1 } else { @period_at(span.to).number - first.number + 1 }
}

internal fn Resets.average_length(self) -> Duration {
  claim result > 0s

  match @schedule {
    :interval(interval) => interval.length
    // The calendar repeats every 400 years, which have 146,097 days.
    :calendar(calendar) => if calendar.cycle is :daily { 24h } else { 146_097 * 24h / (400 * 12) }
  }
}

// The first and last periods are cut short at the ends of a Moment's range.
fn Interval.period_at(self, time: Moment) -> Period {
  length = @length.micros()
  elapsed = (time - @anchor).micros().floor_mod(length)
  Period {
    number: (time.micros() - elapsed).floor_div(length),
    span: Span { from: time - elapsed * 1us, to: time + (length - 1 - elapsed) * 1us },
  }
}

Resets is Shown {
  fn text(self) -> Text {
    match @schedule {
      :interval(interval) => "every {interval.length} from {interval.anchor}"
      :calendar(calendar) => "{calendar}"
    }
  }
}
