// Lists the admissions behind a reading, and says what such a burst shows about a rule.
part proofs/bursts

import ./meaning {
  Pool, admitted_weight, always_break, are_members, could_be_during, could_break,
  could_count_during, falls_in, is_admission, is_always_obeyed, is_during, is_obeyed, is_placement,
  listed_weight, permits,
}
import ./readings {
  Charge, Reading, counts_inside, counts_one, counts_overlapping, inside_weight, is_one_period,
  overlapping_weight, sure_charges,
}
import ./resets { Resets, periods_are_in_order }
import ./rules { Rule, Weight }
import ./spans { Span, first_micros, last_micros }
import ./traffic { Traffic }

// Some admissions that came close together.
pub data Burst {
  span: Span,
  // Their positions in the list of decisions, in increasing order.
  admissions: List<Size>,
  // Their total weight.
  weight: Weight,
  // The least capacity that admits them all, which is a window's limit, a bucket's burst or a
  // quota.
  needed: Weight,
}

// Which admissions a reading counted.
pub type Basis =
  // All that must fall in its span.
  | inside
  // One that fills its span.
  | alone
  // All that may fall in its span.
  | overlapping

// Lists the admissions that a reading counted.
pub fn list_burst(traffic: Traffic, basis: Basis, reading: Reading) -> Burst {
  claim result.span == reading.span and result.needed == reading.needed
  claim every rule: Rule {
    if counts(reading, basis, rule, traffic.charges) {
      is_burst_of(result, basis, traffic.pool(), rule)
    }
  }

  Reading { span, weight, needed } = reading
  charges = traffic.charges
  first = match basis {
    :inside | :alone => charges.partition_point(charge => charge.time.from < span.from)
    :overlapping => traffic.reaches.partition_point(reach => reach < span.from)
  }

  var admissions = List<Size>()
  spec from = span.from.micros()
  spec to = span.to.micros()
  spec end = traffic.count_started(span.to)
  prove every at in 0..charges.size {
    if not first <= at < end { not is_covered(charges[at], basis, span) }
  }

  for at in first..traffic.count_started(span.to) {
    invariant admissions.all_distinct(each => each)
    invariant every each in admissions {
      any i in 0..at {
        traffic.admissions[i] == each and is_covered(charges[i], basis, span)
      }
    }

    invariant if basis is :inside {
      listed_weight(traffic.log, admissions) == inside_weight(sure_charges(charges[..at]), from, to)
    }

    invariant if basis is :overlapping {
      listed_weight(traffic.log, admissions) == overlapping_weight(charges[..at], from, to)
    }

    invariant if basis is :alone {
      if admissions.is_empty() {
        every i in 0..at {
          not (charges[i].is_sure and charges[i].time == span and charges[i].weight == weight)
        }
      } else {
        admissions.size == 1 and listed_weight(traffic.log, admissions) == weight
      }
    }

    charge = charges[at]
    is_counted = match basis {
      :inside => charge.is_sure and span.contains(charge.time)
      :alone => admissions.is_empty() and charge == Charge { time: span, weight, is_sure: true }
      :overlapping => span.overlaps(charge.time)
    }

    if is_counted { admissions.push(traffic.admissions[at]) }
  }

  // Sorting changes neither which admissions are listed nor what they weigh.
  spec unsorted = admissions
  admissions.sort()
  prove listed_weight(traffic.log, admissions) == listed_weight(traffic.log, unsorted)
  prove every each in admissions {
    traffic.members.has(each)
      and is_admission(traffic.log, each)
      and if basis is :overlapping {
        could_count_during(traffic.log[each].time, span, traffic.in_force)
      } else {
        is_during(traffic.log[each].time, span)
          and is_during(traffic.log[each].time, traffic.in_force)
      }
  }

  prove are_members(admissions, traffic.log)
  prove if basis is :inside {
    listed_weight(traffic.log, unsorted) == inside_weight(sure_charges(charges), from, to)
  }

  prove if basis is :overlapping {
    listed_weight(traffic.log, unsorted) == overlapping_weight(charges, from, to)
  }

  Burst { span, admissions, weight, needed }
}

spec fn is_covered(charge: Charge, basis: Basis, span: Span) -> Bool {
  if basis is :overlapping {
    could_be_during(charge.time, span)
  } else {
    charge.is_sure and is_during(charge.time, span)
  }
}

pub spec fn counts(reading: Reading, basis: Basis, rule: Rule, charges: [Charge]) -> Bool {
  match basis {
    :inside => counts_inside(reading, rule, sure_charges(charges))
    :alone => counts_one(reading, sure_charges(charges))
    :overlapping => counts_overlapping(reading, rule, charges)
  }
}

// The burst lists admissions of the pool, none twice, and gives their weight.
pub spec fn lists_admissions(burst: Burst, pool: Pool) -> Bool {
  are_members(burst.admissions, pool.log)
    and (every at in burst.admissions { pool.members.has(at) and is_admission(pool.log, at) })
    and listed_weight(pool.log, burst.admissions) == burst.weight
}

pub spec fn lies_in_span(burst: Burst, pool: Pool) -> Bool {
  every at in burst.admissions {
    at < pool.log.size
      and is_during(pool.log[at].time, burst.span)
      and is_during(pool.log[at].time, pool.in_force)
  }
}

pub spec fn could_lie_in_span(burst: Burst, pool: Pool) -> Bool {
  every at in burst.admissions {
    at < pool.log.size and could_count_during(pool.log[at].time, burst.span, pool.in_force)
  }
}

pub spec fn is_burst_of(burst: Burst, basis: Basis, pool: Pool, rule: Rule) -> Bool {
  lists_admissions(burst, pool)
    and (if basis is :overlapping {
      is_one_period(burst.span, rule) and could_lie_in_span(burst, pool)
    } else {
      lies_in_span(burst, pool)
    })
    and if basis is :alone {
      burst.admissions.size == 1 and burst.needed == burst.weight
    } else {
      burst.needed == rule.capacity_needed(burst.weight, burst.span)
    }
}

// With less capacity than the burst needed, its admissions break the rule wherever their times
// fall.
pub spec fn must_need(burst: Burst, pool: Pool, rule: Rule) -> Bool {
  every capacity: Weight {
    if capacity < burst.needed {
      always_break(pool.only(burst.admissions), rule.with_capacity(capacity))
    }
  }
}

// With less capacity than the burst needed, their times could fall so that they break the rule.
pub spec fn could_need(burst: Burst, pool: Pool, rule: Rule) -> Bool {
  every capacity: Weight {
    if capacity < burst.needed {
      could_break(pool.only(burst.admissions), rule.with_capacity(capacity))
    }
  }
}
