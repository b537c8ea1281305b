// How much weight some charges could put in any period.
//
// Each charge's time can fall anywhere in its span, whatever the others do. So the most that a
// period could hold is the weight of every charge whose span overlaps it, which is the weight that
// has started by its end, less the weight that ended before its start.
part proofs/loads

import ./readings { Charge, overlapping_weight, total_weight }
import ./tallies { Step, Tally, TooHeavy, weight_of }

pub type Load { pub readonly starts: Tally, pub readonly ends: Tally }
  claim every micros: Int { @ends.before(micros) <= @starts.before(micros) }

pub fn Load.new(charges: [Charge]) -> Load fails TooHeavy {
  claim fails == (total_weight(charges) > Int.max_value())
  claim if succeeds { result.measures(charges) and result.has_the_times(charges) }
  claim if succeeds { result.has_the_weights(charges) }

  starts = Tally(charges.map(charge => Step { time: charge.time.from, weight: charge.weight }))
  ends = Tally(charges.map(charge => Step { time: charge.time.to, weight: charge.weight }))
  load = Load { starts, ends }
  prove every from: Int {
    every to: Int {
      if from <= to < Int.max_value() {
        load.could_hold(from, to) == overlapping_weight(charges, from, to)
      }
    }
  } by {
    started_less_ended(charges, from, to)
  }

  load
}

// The most weight that the microseconds `from` through `to` could hold.
pub spec fn Load.could_hold(self, from: Int, to: Int) -> Int {
  @starts.before(to + 1) - @ends.before(from)
}

pub spec fn Load.measures(self, charges: [Charge]) -> Bool {
  every from: Int {
    every to: Int {
      if from <= to < Int.max_value() {
        @could_hold(from, to) == overlapping_weight(charges, from, to)
      }
    }
  }
}

pub spec fn Load.has_the_times(self, charges: [Charge]) -> Bool {
  @starts.times.size == charges.size
    and (every charge in charges { @starts.times.has(charge.time.from) })
    and (every time in @starts.times {
      any charge in charges { charge.time.from == time }
    })
    and every time in @ends.times {
      any charge in charges { charge.time.to == time }
    }
}

pub spec fn Load.has_the_weights(self, charges: [Charge]) -> Bool {
  starts = charges.map(charge => Step { time: charge.time.from, weight: charge.weight })
  ends = charges.map(charge => Step { time: charge.time.to, weight: charge.weight })
  every micros: Int {
    @starts.before(micros) == weight_of(starts, micros)
      and @ends.before(micros) == weight_of(ends, micros)
  }
}
