// The admissions in one pool, and the searches for bursts among them.
import ./certain
import ./decisions { Decision }
import ./gauges { Gauge }
import ./meaning { admitted_weight, is_always_obeyed, is_placement, permits }
import ./readings { Charge, Reading, are_in_order, need_at_most, overlapping_weight }
import ./rules { Rule, Weight }
import ./spans { Span }
import ./tallies { TooHeavy }

// Some admissions that came close together.
pub data Burst {
  span: Span,
  // Their positions in the list of decisions, in increasing order.
  admissions: List<Size>,
  // Their total weight.
  weight: Weight,
  // The least capacity that admits them all, which is a window's limit or a bucket's burst.
  needed: Weight,
}

// Which admissions a reading counted.
pub type Basis =
  // All that must fall in its span.
  | inside
  // One that fills its span.
  | alone
  // All that may fall in its span.
  | overlapping

pub data Search { basis: Basis, readings: List<Reading> }

// The lists are parallel, and in order of the charges' starts. reaches[i] is the latest end among
// the charges up to i.
pub type Traffic {
  positions: List<Size>,
  pub readonly charges: List<Charge>,
  reaches: List<Moment>,
}
  claim are_in_order(@charges)

// Collects the admissions among a pool's members.
pub fn Traffic.new(decisions: [Decision], members: [Size]) -> Traffic {
  claim charges_cover(result.charges, decisions, members)

  var positions = members.filter(at => decisions[at].outcome is :admitted)
  positions.sort_by_int(at => decisions[at].time.from.micros())
  charges = positions.map(at => Charge { time: decisions[at].time, weight: decisions[at].weight })

  prove charges_cover(charges, decisions, members) by {
    prove every times: List<Int> {
      every from: Int {
        every to: Int {
          if is_placement(decisions, times) {
            admitted_weight(decisions, members, times, from, to)
              <= overlapping_weight(charges, from, to)
          }
        }
      }
    } by {
      prove admitted_weight(decisions, members, times, from, to)
        == admitted_weight(decisions, positions, times, from, to)
      placed_within(charges, decisions, positions, times, from, to)
    }
  }

  var reaches = List<Moment>()
  for charge in charges {
    reaches.push(max(charge.time.to, reaches.last() else charge.time.to))
  }

  Traffic { positions, charges, reaches }
}

// Runs every search that applies to the rule. Those with the plainest evidence come first.
pub fn Traffic.search(self, rule: Rule) -> List<Search> fails TooHeavy {
  claim if succeeds { are_complete(result, rule, @charges) }

  // This comes first since it checks the total weight.
  gauge = Gauge(rule, @charges)
  possible = Search { basis: :overlapping, readings: gauge.readings() }
  prove bound_every_period(possible.readings, rule, @charges) by {
    prove every capacity: Weight {
      every from: Int {
        every to: Int {
          if need_at_most(possible.readings, capacity) and from <= to < Int.max_value() {
            permits(rule.with_capacity(capacity), overlapping_weight(@charges, from, to), to - from)
          }
        }
      }
    }
  }

  sustained = Search { basis: :inside, readings: certain.sustained(rule, @charges) }
  alone = Search { basis: :alone, readings: certain.single_charges(@charges) }
  match rule {
    :window(rate) => {
      windows = Search { basis: :inside, readings: certain.single_windows(rate, @charges) }
      [windows, alone, sustained, possible]
    }
    :bucket(_, _) => [sustained, alone, possible]
  }
}

// Lists the admissions that a reading counted.
pub fn Traffic.burst(self, basis: Basis, reading: Reading) -> Burst {
  claim result.needed == reading.needed

  Reading { span, weight, needed } = reading
  first = match basis {
    :inside | :alone => @charges.partition_point(charge => charge.time.from < span.from)
    :overlapping => @reaches.partition_point(reach => reach < span.from)
  }

  var admissions = List<Size>()
  for at in first..@count_started(span.to) {
    charge = @charges[at]
    is_counted = match basis {
      :inside => span.contains(charge.time)
      :alone => admissions.is_empty() and charge == Charge { time: span, weight }
      :overlapping => span.overlaps(charge.time)
    }

    if is_counted { admissions.push(@positions[at]) }
  }

  admissions.sort()
  Burst { span, admissions, weight, needed }
}

// The latest moment at which an admission that may have come by `time` could have come. The
// time has to be the start of a charge.
pub fn Traffic.reach(self, time: Moment) -> Moment { @reaches[@count_started(time) - 1] }

fn Traffic.count_started(self, time: Moment) -> Size {
  @charges.partition_point(charge => charge.time.from <= time)
}

// Wherever the times fall, the members admit no more in a period than the charges could hold.
pub spec fn charges_cover(charges: [Charge], log: [Decision], members: [Size]) -> Bool {
  every times: List<Int> {
    every from: Int {
      every to: Int {
        if is_placement(log, times) {
          admitted_weight(log, members, times, from, to) <= overlapping_weight(charges, from, to)
        }
      }
    }
  }
}

proof fn placed_within(
  charges: [Charge],
  log: [Decision],
  positions: [Size],
  times: [Int],
  from: Int,
  to: Int,
) {
  require is_placement(log, times), charges.size == positions.size
  require every i, at in positions {
    at < log.size and charges[i].time == log[at].time and charges[i].weight == log[at].weight
  }

  claim admitted_weight(log, positions, times, from, to) <= overlapping_weight(charges, from, to)

  if positions.size > 0 {
    last = positions.size - 1
    placed_within(charges[..last], log, positions[..last], times, from, to)
  }
}

// A capacity that's enough for each of these readings is enough for every period.
pub spec fn bound_every_period(readings: [Reading], rule: Rule, charges: [Charge]) -> Bool {
  every capacity: Weight {
    every from: Int {
      every to: Int {
        if need_at_most(readings, capacity) and from <= to < Int.max_value() {
          permits(rule.with_capacity(capacity), overlapping_weight(charges, from, to), to - from)
        }
      }
    }
  }
}

// The last search is of what's possible, and it bounds every period. The second has a reading of
// each charge.
pub spec fn are_complete(searches: [Search], rule: Rule, charges: [Charge]) -> Bool {
  searches.size > 2
    and searches[searches.size - 1].basis is :overlapping
    and bound_every_period(searches[searches.size - 1].readings, rule, charges)
    and searches[1].basis is :alone
    and searches[1].readings.size == searches[searches.size - 1].readings.size
}

pub proof fn obeys_its_bound(
  readings: [Reading],
  rule: Rule,
  charges: [Charge],
  log: [Decision],
  members: [Size],
  capacity: Weight,
) {
  require bound_every_period(readings, rule, charges), charges_cover(charges, log, members)
  require need_at_most(readings, capacity)
  claim is_always_obeyed(rule.with_capacity(capacity), log, members)

  bound = rule.with_capacity(capacity)
  prove every times: List<Int> {
    every from: Int {
      every to: Int {
        if is_placement(log, times) and from <= to {
          permits(bound, admitted_weight(log, members, times, from, to), to - from)
        }
      }
    }
  } by {
    // No Moment comes this late.
    end = min(to, 1 << 60)
    start = min(from, end)
    prove admitted_weight(log, members, times, start, end)
      <= overlapping_weight(charges, start, end)
  }
}
