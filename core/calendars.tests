import tzdata
import ./logs { until, utc, zone_named }
import ./resets { Resets }

fn day_at(zone: Str, time: Str) -> Span { Resets.daily(zone_named(zone)).period_at(utc(time)).span }

test "a day follows the zone's clock changes" {
  expect day_at("America/Los_Angeles", "2027-03-15T06:59:59")
    == until("2027-03-14T08:00:00", "2027-03-15T07:00:00")
  expect day_at("America/Los_Angeles", "2027-11-07T07:00:00").length() == 25h - 1us

  // These clocks went from 23:59 to 01:00.
  expect day_at("America/Sao_Paulo", "2018-11-04T03:00:00")
    == until("2018-11-04T03:00:00", "2018-11-05T02:00:00")
}

test "a day doesn't start again when the clocks go back over midnight" {
  // These clocks went from 00:01 to 23:01, and showed November 6 again at this time.
  expect day_at("America/St_Johns", "2010-11-07T03:00:00")
    == until("2010-11-07T02:30:00", "2010-11-08T03:30:00")
}

test "a day that the clocks skip has no period" {
  span = until("2011-12-29T10:00:00", "2011-12-31T10:00:00")
  expect Resets.daily(zone_named("Pacific/Apia")).periods_in(span) == 2
}

test "no zone skips a day after the changes that are searched" {
  for name in tzdata.names() {
    zone = zone_named(name)
    expect skipped_days(zone, listed_changes) == skipped_days(zone, 2 * listed_changes)
  }
}

test "a month without the day resets on its last" {
  months = Resets.monthly(31, Zone.new_utc())
  expect months.period_at(utc("2027-02-27T23:59:59")).span
    == until("2027-01-31T00:00:00", "2027-02-28T00:00:00")
  expect months.period_at(utc("2028-02-29T00:00:00")).span
    == until("2028-02-29T00:00:00", "2028-03-31T00:00:00")
}

test "resets come throughout the years 1 to 9998, and all other time has a period too" {
  always = Span.all_time()
  days = Resets.daily(Zone.new_utc())
  months = Resets.monthly(1, Zone.new_utc())
  for resets in [days, months] {
    expect resets.period_at(always.from).span.to == utc("0001-01-01T00:00:00") - 1us
  }

  expect days.period_at(always.to).span.from == utc("9998-12-31T00:00:00")
  expect months.period_at(always.to).span.from == utc("9998-12-01T00:00:00")
  expect months.periods_in(always) == 1 + 9998 * 12
}

// Watches the zone's clocks every quarter of an hour, and resets when they first reach a due date.
fn watched_resets(zone: Zone, cycle: Cycle, from: Moment, days: Int) -> List<Moment> {
  var latest = zone.to_local(from).date, found = List<Moment>()
  for quarter in 1..days * 96 {
    now = from + quarter * 15m
    today = zone.to_local(now).date
    is_due = latest.through(today).any(
      date => date > latest and match cycle {
        :daily => true
        :monthly(day) => date.day == day or (date.day < day and date.plus_days(1)?.day == 1)
      }
    )

    if is_due { found.push(now) }
    if today > latest { latest = today }
  }

  found
}

test "periods agree with watching the clocks, around the oddest changes" {
  (name, start) = each(
    ("Pacific/Apia", "2011-11-20T00:00:00"),
    ("Pacific/Kwajalein", "1969-08-20T00:00:00"),
    ("Pacific/Kiritimati", "1994-11-20T00:00:00"),
    ("America/St_Johns", "2010-10-01T00:00:00"),
    ("America/Havana", "2027-01-20T00:00:00"),
    ("Australia/Lord_Howe", "9000-01-20T00:00:00"),
  )

  zone = zone_named(name)
  cycle =
    each(Cycle.daily, Cycle.monthly(1), Cycle.monthly(7), Cycle.monthly(30), Cycle.monthly(31))
  calendar = Calendar(zone, cycle)
  watched = watched_resets(zone, cycle, utc(start), 100)
  expect watched.size >= 3
  for at in 1..watched.size {
    span = Span { from: watched[at - 1], to: watched[at] - 1us }
    period = Period { number: calendar.period_at(watched[0]).number + at - 1, span }
    for time in [span.from, span.from + 45m, span.from + span.length() / 2, span.to] {
      expect calendar.period_at(time) == period
    }
  }
}

test "resets are equal if they have the same days in the same zone" {
  paris = zone_named("Europe/Paris")
  expect Resets.daily(paris) == Resets.daily(zone_named("Europe/Paris"))
  expect Resets.monthly(1, paris) != Resets.monthly(2, paris)
  expect Resets.daily(paris) != Resets.daily(zone_named("Europe/Berlin").named("Europe/Paris"))
}

test "the text gives the day and the zone" {
  expect "{Resets.daily(zone_named("Asia/Tokyo"))}" == "each day in Asia/Tokyo"
  expect "{Resets.monthly(31, Zone.new_utc())}" == "each month from day 31 in UTC"
  unnamed = zone.parse_posix("CET-1CEST,M3.5.0,M10.5.0/3") else panic("that's a zone")
  expect "{Resets.daily(unnamed)}" == "each day in an unnamed zone"
}
