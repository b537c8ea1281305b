// The lemmas behind Calendar's claims.
part of calendars

proof fn has_an_index(cycle: Cycle, date: Date) {
  require is_reset_day(date, cycle)
  claim cycle.first() <= cycle.index_of(date) <= cycle.last()
    and cycle.date_at(cycle.index_of(date)) == date
}

proof fn resets_are_in_order(zone: Zone, cycle: Cycle, early: Int, late: Int) {
  require cycle.first() <= early <= late <= cycle.last()
  claim reset_at(zone, cycle, early) <= reset_at(zone, cycle, late)
}

// No reset comes between those at `index` and the next index.
proof fn no_reset_is_passed(calendar: Calendar, index: Int) {
  spec zone = calendar.zone.value
  spec cycle = calendar.cycle

  require cycle.first() - 1 <= index <= cycle.last()

  claim every reset: Moment {
    if starts_a_reset_day(reset, calendar) {
      (index >= cycle.first() and reset <= reset_at(zone, cycle, index))
        or (index < cycle.last() and reset >= reset_at(zone, cycle, index + 1))
    }
  }

  prove every date: Date {
    if is_reset_day(date, cycle) {
      (index >= cycle.first() and zone.start_of_day(date) <= reset_at(zone, cycle, index))
        or (index < cycle.last() and zone.start_of_day(date) >= reset_at(zone, cycle, index + 1))
    }
  } by {
    has_an_index(cycle, date)
    if cycle.index_of(date) <= index {
      resets_are_in_order(zone, cycle, cycle.index_of(date), index)
    } else {
      // A later date's reset comes no earlier than the next one.
      resets_are_in_order(zone, cycle, index + 1, cycle.index_of(date))
    }
  }
}

proof fn rises_by_one(days: [Int], i: Int, j: Int) {
  require days.strictly_sorted((a, b) => a < b), 0 <= i <= j < days.size
  decreases j - i
  claim days[j] - days[i] >= j - i

  if i < j { rises_by_one(days, i, j - 1) }
}

// A period that holds a moment wasn't skipped, so it counts toward the later periods' numbers.
internal proof fn numbers_rise(calendar: Calendar, early: Moment, late: Moment) {
  require early <= late
  claim if late <= calendar.period_at(early).span.to {
    calendar.period_at(early) == calendar.period_at(late)
  } else {
    calendar.period_at(early).number < calendar.period_at(late).number
  }

  (i, j) = (calendar.index_at(early), calendar.index_at(late))
  if j < i { resets_are_in_order(calendar.zone, calendar.cycle, j + 1, i) }
  if i < j {
    resets_are_in_order(calendar.zone, calendar.cycle, i + 1, j)
    (low, high) = (calendar.skipped_before(i), calendar.skipped_before(j))
    if low < high { rises_by_one(calendar.skipped, low, high - 1) }
  }
}
