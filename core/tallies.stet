// Running totals of weight over time.
part proofs/tallies

import ./rules { Weight }

pub data Step { time: Moment, weight: Weight }

// The weights under one limit add up to more than an Int holds.
pub data TooHeavy {}

TooHeavy is Shown {
  fn text(self) -> Text {
    "the weights under one limit add up to more than {Int.max_value()}"
  }
}

// The times are in order, and totals[i] is the weight of the first i steps.
pub type Tally { pub readonly times: List<Moment>, pub readonly totals: List<Weight> }
  where totals.size == times.size + 1
  claim every j in 0..@times.size {
    every i in 0..j { @times[i] <= @times[j] }
  }
  claim every j in 0..@totals.size {
    every i in 0..j { @totals[i] <= @totals[j] }
  }
  claim @totals[0] == 0

pub fn Tally.new(take steps: List<Step>) -> Tally fails TooHeavy {
  claim fails == ((old steps).sum(step => step.weight) > Int.max_value())
  claim if succeeds { result.times.size == old steps.size }
  claim if succeeds {
    every step in old steps { result.times.has(step.time) }
  }

  claim if succeeds {
    every time in result.times {
      any step in old steps { step.time == time }
    }
  }

  claim if succeeds {
    every micros: Int { result.before(micros) == weight_of(old steps, micros) }
  }

  steps.sort_by_int(step => step.time.micros())
  var totals: List<Weight> = [0], total: Weight = 0
  for at, step in steps {
    invariant totals.size == at + 1 and total == totals[at]
    invariant every i in 0..at + 1 { totals[i] == steps[..i].sum(each => each.weight) }

    total = total.checked_add(step.weight) else fail TooHeavy {}
    totals.push(total)
  }

  tally = Tally { times: steps.map(step => step.time), totals }
  prove every micros: Int { tally.before(micros) == weight_of(old steps, micros) } by {
    earliest_steps(steps, tally.rank(micros), micros)
  }

  tally
}

pub fn Tally.count_before(self, time: Moment) -> Size {
  claim result == @rank(time.micros())

  @times.partition_point(at => at < time)
}

pub fn Tally.count_through(self, time: Moment) -> Size {
  claim result == @rank(time.micros() + 1)

  @times.partition_point(at => at <= time)
}

pub fn Tally.weight_before(self, time: Moment) -> Weight { @totals[@count_before(time)] }

pub fn Tally.weight_through(self, time: Moment) -> Weight { @totals[@count_through(time)] }

// How many steps come before this microsecond.
pub spec fn Tally.rank(self, micros: Int) -> Int {
  claim 0 <= result <= @times.size
  claim every i in 0..@times.size { (i < result) == (@times[i].micros() < micros) }

  @times.find_where(time => time.micros() >= micros) else @times.size
}

pub spec fn Tally.before(self, micros: Int) -> Int { @totals[@rank(micros)] }

pub spec fn weight_of(steps: [Step], before: Int) -> Int {
  steps.sum(step => if step.time.micros() < before { step.weight } else { 0 })
}
