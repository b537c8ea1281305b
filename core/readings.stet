// What the searches for heavy traffic take and return.
import ./meaning { is_reset_between }
import ./rules { Rule, Weight }
import ./spans { Span }

// A weight that counts against a limit from some moment in a span.
pub data Charge {
  time: Span,
  weight: Weight,
  // This is false if it may have come outside that span instead, when the limit wasn't in force.
  is_sure: Bool = true,
}

// Some weight during a span, and the capacity that a rule needs in order to admit it.
pub data Reading { span: Span, weight: Weight, needed: Weight }

// The weight of the charges that could fall at the microseconds `from` through `to`.
pub spec fn overlapping_weight(charges: [Charge], from: Int, to: Int) -> Int {
  charges.sum(charge => {
    if charge.time.from.micros() <= to and from <= charge.time.to.micros() {
      charge.weight
    } else {
      0
    }
  })
}

// The weight of the charges that must fall at the microseconds `from` through `to`.
pub spec fn inside_weight(charges: [Charge], from: Int, to: Int) -> Int {
  charges.sum(charge => {
    if from <= charge.time.from.micros() and charge.time.to.micros() <= to {
      charge.weight
    } else {
      0
    }
  })
}

pub spec fn sure_charges(charges: [Charge]) -> List<Charge> {
  charges.filter(charge => charge.is_sure)
}

pub spec fn are_in_order(charges: [Charge]) -> Bool {
  every j in 0..charges.size {
    every i in 0..j { charges[i].time.from <= charges[j].time.from }
  }
}

pub spec fn total_weight(charges: [Charge]) -> Int { charges.sum(charge => charge.weight) }

pub spec fn counts_inside(reading: Reading, rule: Rule, charges: [Charge]) -> Bool {
  reading.weight == inside_weight(charges, reading.span.from.micros(), reading.span.to.micros())
    and reading.needed == rule.capacity_needed(reading.weight, reading.span)
}

pub spec fn counts_one(reading: Reading, charges: [Charge]) -> Bool {
  reading.needed == reading.weight and any charge in charges {
    charge.time == reading.span and charge.weight == reading.weight
  }
}

// Such a reading ends after some charge has started, and is never of more than one window or
// period.
pub spec fn counts_overlapping(reading: Reading, rule: Rule, charges: [Charge]) -> Bool {
  reading.weight
      == overlapping_weight(charges, reading.span.from.micros(), reading.span.to.micros())
    and reading.needed == rule.capacity_needed(reading.weight, reading.span)
    and is_one_period(reading.span, rule)
    and any charge in charges { charge.time.from <= reading.span.to }
}

pub spec fn is_one_period(span: Span, rule: Rule) -> Bool {
  match rule {
    :window(rate) => span.to.micros() - span.from.micros() < rate.per.micros()
    :bucket(_, _) => true
    :quota(_, resets) => not is_reset_between(resets, span.from.micros(), span.to.micros())
  }
}

pub spec fn need_at_most(readings: [Reading], capacity: Int) -> Bool {
  every reading in readings { reading.needed <= capacity }
}

// The reading starts by the microsecond `to`, and by its end a charge had started that could fall
// at `from` or later.
pub spec fn bears_on(reading: Reading, charges: [Charge], from: Int, to: Int) -> Bool {
  reading.span.from.micros() <= to and any charge in charges {
    charge.time.from <= reading.span.to and from <= charge.time.to.micros()
  }
}

// The capacity is enough for each reading that bears on the period.
pub spec fn is_enough_during(
  capacity: Int,
  readings: [Reading],
  charges: [Charge],
  from: Int,
  to: Int,
) -> Bool {
  every reading in readings {
    if bears_on(reading, charges, from, to) { reading.needed <= capacity }
  }
}

pub fn Reading.new(rule: Rule, span: Span, weight: Weight) -> Reading {
  Reading { span, weight, needed: rule.capacity_needed(weight, span) }
}
