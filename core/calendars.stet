// Resets that follow a time zone's days or months.
part proofs/calendars

import time { Date }
import zone { Zone }
import ./meaning { is_reset_day, starts_a_reset_day }
import ./resets { Period }
import ./spans { Span, first_micros, last_micros }

internal type Cycle = daily | monthly(time.Day)

// Each reset has an index, which counts days from 1970 or months from the year 0.
internal type Calendar {
  // Each customer may have a limit, and the report copies each limit, so they share the zone.
  internal readonly zone: Frozen<Zone>,
  internal readonly cycle: Cycle,
  // The indexes of the days that the zone left out, as Samoa did 2011-12-30. They have no period.
  skipped: List<Int>,
}
  claim are_skipped(@skipped, @zone, @cycle)

// A zone lists its clock changes, and then gives a yearly rule for all later ones. No real zone
// lists this many, or has a rule that skips a day, and following a rule to 9999 takes 4 ms.
const listed_changes = 500

internal fn Calendar.new(zone: Zone, cycle: Cycle) -> Calendar {
  skipped = if cycle is :daily { skipped_days(zone, listed_changes) } else { [] }
  Calendar { zone: Frozen.of(copy zone), cycle, skipped }
}

// The days that the zone's clocks jump over, in the first so many changes.
fn skipped_days(zone: Zone, changes: Size) -> List<Int> {
  claim are_skipped(result, zone, :daily)

  var skipped = List<Int>(), change = Span.all_time().from
  for _ in 0..changes {
    invariant are_skipped(skipped, zone, :daily)

    change = zone.next_change(change) else break
    first = max(zone.to_local(change - 1us).date.day_number() + 1, Cycle.daily.first())
    end = min(zone.to_local(change).date.day_number(), Cycle.daily.last())
    for day in first..end {
      is_new = day > (skipped.last() else day - 1)
      if is_new and reset_at(zone, :daily, day) == reset_at(zone, :daily, day + 1) {
        skipped.push(day)
      }
    }
  }

  skipped
}

// The time before the first reset is one period, and so is the time after the last.
internal fn Calendar.period_at(self, time: Moment) -> Period {
  claim result.span.from <= time <= result.span.to
  claim result.span.from.micros() == first_micros or starts_a_reset_day(result.span.from, self)
  claim result.span.to.micros() == last_micros or starts_a_reset_day(result.span.to + 1us, self)
  claim every reset: Moment {
    if result.span.from < reset <= result.span.to { not starts_a_reset_day(reset, self) }
  }

  index = @index_at(time)
  always = Span.all_time()
  from = if index < @cycle.first() { always.from } else { reset_at(@zone, @cycle, index) }
  to = if index == @cycle.last() { always.to } else { reset_at(@zone, @cycle, index + 1) - 1us }
  proof no_reset_is_passed(self, index)
  Period { number: index - @skipped_before(index), span: Span { from, to } }
}

fn Calendar.skipped_before(self, index: Int) -> Size {
  claim result <= @skipped.size and every at, day in @skipped { (at < result) == (day < index) }

  @skipped.partition_point(day => day < index)
}

// The index of the last reset by this time, or one less than the first if there's been none.
fn Calendar.index_at(self, moment: Moment) -> Int {
  claim terminates
  claim @cycle.first() - 1 <= result <= @cycle.last()
  claim result < @cycle.first() or reset_at(@zone, @cycle, result) <= moment
  claim result == @cycle.last() or moment < reset_at(@zone, @cycle, result + 1)

  (first, last) = (@cycle.first(), @cycle.last())

  // The date in UTC is a first guess. Even the local date could be wrong, where clocks go back.
  var index = @cycle.index_of(time.date(moment)).clamp(first - 1, last)
  while index >= first and reset_at(@zone, @cycle, index) > moment {
    decreases index - first

    index -= 1
  }

  while index < last and reset_at(@zone, @cycle, index + 1) <= moment {
    decreases last - index

    index += 1
  }

  index
}

fn reset_at(zone: Zone, cycle: Cycle, index: Int) -> Moment {
  proved require cycle.first() <= index <= cycle.last()

  zone.start_of_day(cycle.date_at(index))
}

// The index of the first reset in the year 1. Zones only know when days start from then to 9998.
fn Cycle.first(self) -> Int {
  if self is :daily { -719_162 } else { 12 }
}

// The index of the last reset in 9998.
fn Cycle.last(self) -> Int {
  if self is :daily { 2_932_531 } else { 9998 * 12 + 11 }
}

fn Cycle.date_at(self, index: Int) -> Date {
  proved require @first() <= index <= @last()

  match self {
    :daily => Date.from_day_number(index)
    :monthly(day) => Date { year: index / 12, month: index % 12 + 1, day: 1 }.with_day(day)
  }
}

fn Cycle.index_of(self, date: Date) -> Int {
  if self is :daily { date.day_number() } else { date.year * 12 + date.month - 1 }
}

// A Zone has no ==, and its name isn't checked, so this compares the clocks as well.
Calendar is Equal {
  fn equals(self, other: Calendar) -> Bool {
    @cycle == other.cycle and @zone.name() == other.zone.name() and agree(@zone, other.zone)
  }
}

fn agree(a: Zone, b: Zone) -> Bool {
  var time = Span.all_time().from
  while a.offset_at(time) == b.offset_at(time) and a.next_change(time) == b.next_change(time) {
    decreases last_micros - time.micros()

    time = a.next_change(time) else return true
  }

  false
}

Calendar is Shown {
  fn text(self) -> Text {
    match @cycle {
      :daily => "each day in {name_of(@zone)}"
      :monthly(day) => "each month from day {day} in {name_of(@zone)}"
    }
  }
}

// A zone whose clocks never change, such as UTC, can go by its abbreviation.
fn name_of(zone: Zone) -> Text {
  if zone.name() is some(name) { return name }
  dawn = Span.all_time().from
  if zone.next_change(dawn) is none { zone.offset_at(dawn).name } else { "an unnamed zone" }
}

// They're in increasing order, and each starts at the same moment as the next day.
spec fn are_skipped(days: [Int], zone: Zone, cycle: Cycle) -> Bool {
  days.strictly_sorted((a, b) => a < b) and every day in days {
    cycle.first() <= day < cycle.last()
      and reset_at(zone, cycle, day) == reset_at(zone, cycle, day + 1)
  }
}
