// The lemmas behind a gauge's claims.
part of gauges

// A capacity that's enough for the instant and for the period from the anchor is enough for any.
proof fn anchor_is_worst(gauge: Gauge, rate: Rate, capacity: Int, from: Int, to: Int) {
  require from <= to, gauge.rule is :bucket(its_rate, _) and its_rate == rate
  require gauge.covers(capacity, gauge.load.ends.rank(to), to)
  require if gauge.load.ends.rank(to) > 0 {
    gauge.covers(capacity, gauge.anchors[gauge.load.ends.rank(to) - 1], to)
  }

  claim gauge.permits_from(gauge.rule.capacity() - capacity, from, to)

  ends = gauge.load.ends
  first = ends.rank(from)
  ended = ends.rank(to)
  if first < ended {
    prove rate.weight * (to - ends.times[first].micros()) <= rate.weight * (to - from)
  }
}

// Room that there was at one moment is still there at a later one, if no charge starts in between.
pub proof fn room_lasts(gauge: Gauge, room: Int, then: Int, extra: Int, now: Int) {
  require gauge.has_room(room, then), extra <= room, Int.min_value() <= then <= now
  require gauge.load.starts.rank(then + 1) == gauge.load.starts.rank(now + 1)
  claim gauge.has_room(extra, now)

  prove every from: Int {
    if from <= now { gauge.permits_from(extra, from, now) }
  } by {
    start = min(from, then)
    prove gauge.permits_from(room, start, then)
  }
}

// If any charge could fall in a period, the last reading by its end bears on it, and bounds it.
// Pruning drops some of these steps, but a release in an importing project needs them.
pub proof fn last_reading_is_enough(
  gauge: Gauge,
  readings: [Reading],
  charges: [Charge],
  capacity: Weight,
  from: Int,
  to: Int,
) {
  require gauge.load.measures(charges), gauge.leave_room(readings)
  require Int.min_value() <= from <= to < Int.max_value()
  require every charge in charges { gauge.load.starts.times.has(charge.time.from) }
  require is_enough_during(capacity, readings, charges, from, to)
  claim permits(gauge.rule.with_capacity(capacity), overlapping_weight(charges, from, to), from, to)

  if any charge in charges {
    charge.time.from.micros() <= to and from <= charge.time.to.micros()
  } {
    last = gauge.load.starts.rank(to + 1) - 1
    prove last >= 0 and bears_on(readings[last], charges, from, to)
    whole = gauge.rule.capacity()
    start = gauge.load.starts.times[last].micros()
    room_lasts(gauge, whole - readings[last].needed, start, whole - capacity, to)
    prove gauge.permits_from(whole - capacity, from, to)
    prove gauge.load.could_hold(from, to) == overlapping_weight(charges, from, to)
  } else {
    prove overlapping_weight(charges, from, to) == 0
  }
}
