// The lemmas behind the claims on periods.
part of resets

// Two moments are in the same period, or else the later one is in a later period.
internal proof fn periods_are_in_order(resets: Resets, early: Moment, late: Moment) {
  require early <= late
  claim if late <= resets.period_at(early).span.to {
    resets.period_at(early) == resets.period_at(late)
  } else {
    resets.period_at(early).number < resets.period_at(late).number
      and resets.period_at(early).span.to < resets.period_at(late).span.from
  }

  match resets.schedule {
    :interval(interval) => intervals_are_in_order(interval, early, late)
    :calendar(calendar) => numbers_rise(calendar, early, late)
  }
}

proof fn intervals_are_in_order(interval: Interval, early: Moment, late: Moment) {
  require early <= late
  claim if late <= interval.period_at(early).span.to {
    interval.period_at(early) == interval.period_at(late)
  } else {
    interval.period_at(early).number < interval.period_at(late).number
  }
}
