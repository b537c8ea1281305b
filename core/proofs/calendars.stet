// The lemmas behind Calendar's claims.
part of calendars

proof fn is_a_reset_day(cycle: Cycle, index: Int) {
  require cycle.first() <= index <= cycle.last()
  claim is_reset_day(cycle.date_at(index), cycle)

  if cycle is :daily {
    time.date_round_trip_from_day(index)
    time.epoch_day_is_monotonic(cycle.date_at(index), Date { year: 1, month: 1, day: 1 })
    time.epoch_day_is_monotonic(Date { year: 9998, month: 12, day: 31 }, cycle.date_at(index))
  }
}

proof fn has_an_index(cycle: Cycle, date: Date) {
  require is_reset_day(date, cycle)
  claim cycle.first() <= cycle.index_of(date) <= cycle.last()
    and cycle.date_at(cycle.index_of(date)) == date

  if cycle is :daily {
    time.epoch_day_round_trip(date)
    time.epoch_day_is_monotonic(date, Date { year: 1, month: 1, day: 1 })
    time.epoch_day_is_monotonic(Date { year: 9998, month: 12, day: 31 }, date)
  }
}

proof fn days_start_in_order(zone: Zone, early: Date, late: Date) {
  require 0 < early.year < 9999, 0 < late.year < 9999, early.day_number() <= late.day_number()
  claim zone.start_of_day(early) <= zone.start_of_day(late)
}

proof fn resets_are_in_order(zone: Zone, cycle: Cycle, early: Int, late: Int) {
  require cycle.first() <= early <= late <= cycle.last()
  claim reset_at(zone, cycle, early) <= reset_at(zone, cycle, late)

  is_a_reset_day(cycle, early)
  is_a_reset_day(cycle, late)
  if cycle is :daily {
    time.date_round_trip_from_day(early)
    time.date_round_trip_from_day(late)
  } else {
    time.epoch_day_is_monotonic(cycle.date_at(late), cycle.date_at(early))
  }

  days_start_in_order(zone, cycle.date_at(early), cycle.date_at(late))
}

proof fn resets_have_indexes(calendar: Calendar) {
  claim every index in calendar.cycle.first()..calendar.cycle.last() + 1 {
    starts_a_reset_day(reset_at(calendar.zone, calendar.cycle, index), calendar)
  } by {
    is_a_reset_day(calendar.cycle, index)
  }
}

// No reset comes between those at `index` and the next index.
proof fn no_reset_is_passed(calendar: Calendar, index: Int) {
  spec zone = calendar.zone.value
  spec cycle = calendar.cycle

  require cycle.first() - 1 <= index <= cycle.last()

  claim every reset: Moment {
    if starts_a_reset_day(reset, calendar) {
      (index >= cycle.first() and reset <= reset_at(zone, cycle, index))
        or (index < cycle.last() and reset >= reset_at(zone, cycle, index + 1))
    }
  }

  prove every date: Date {
    if is_reset_day(date, cycle) {
      (index >= cycle.first() and zone.start_of_day(date) <= reset_at(zone, cycle, index))
        or (index < cycle.last() and zone.start_of_day(date) >= reset_at(zone, cycle, index + 1))
    }
  } by {
    has_an_index(cycle, date)
    if cycle.index_of(date) <= index {
      resets_are_in_order(zone, cycle, cycle.index_of(date), index)
    } else {
      resets_are_in_order(zone, cycle, index + 1, cycle.index_of(date))
    }
  }
}

proof fn rises_by_one(days: [Int], i: Int, j: Int) {
  require days.strictly_sorted((a, b) => a < b), 0 <= i <= j < days.size
  decreases j - i
  claim days[j] - days[i] >= j - i

  if i < j { rises_by_one(days, i, j - 1) }
}

// A period that holds a moment wasn't skipped, so it counts toward the later periods' numbers.
internal proof fn numbers_rise(calendar: Calendar, early: Moment, late: Moment) {
  require early <= late
  claim if late <= calendar.period_at(early).span.to {
    calendar.period_at(early) == calendar.period_at(late)
  } else {
    calendar.period_at(early).number < calendar.period_at(late).number
  }

  (i, j) = (calendar.index_at(early), calendar.index_at(late))
  if j < i { resets_are_in_order(calendar.zone, calendar.cycle, j + 1, i) }
  if i < j {
    resets_are_in_order(calendar.zone, calendar.cycle, i + 1, j)
    (low, high) = (calendar.skipped_before(i), calendar.skipped_before(j))
    if low < high {
      prove calendar.skipped[low] > i
      rises_by_one(calendar.skipped, low, high - 1)
    }
  }
}
