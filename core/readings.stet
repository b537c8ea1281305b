// What the searches for heavy traffic take and return.
import ./rules { Rule, Weight }
import ./spans { Span }

// A weight that counts against a limit from some moment in a span.
pub data Charge { time: Span, weight: Weight }

// Some weight during a span, and the capacity that a rule needs in order to admit it.
pub data Reading { span: Span, weight: Weight, needed: Weight }

// The weight of the charges that could fall at the microseconds `from` through `to`.
pub spec fn overlapping_weight(charges: [Charge], from: Int, to: Int) -> Int {
  charges.sum(charge => {
    if charge.time.from.micros() <= to and from <= charge.time.to.micros() {
      charge.weight
    } else {
      0
    }
  })
}

pub spec fn need_at_most(readings: [Reading], capacity: Int) -> Bool {
  every reading in readings { reading.needed <= capacity }
}

pub fn Reading.new(rule: Rule, span: Span, weight: Weight) -> Reading {
  Reading { span, weight, needed: rule.capacity_needed(weight, span) }
}
