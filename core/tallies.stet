// Running totals of weight over time.
import ./rules { Weight }

pub data Step { time: Moment, weight: Weight }

// The weights under one limit add up to more than an Int holds.
pub data TooHeavy {}

TooHeavy is Shown {
  fn text(self) -> Text {
    "the weights under one limit add up to more than {Int.max_value()}"
  }
}

// The times are in order, and totals[i] is the weight of the first i steps.
pub type Tally { pub readonly times: List<Moment>, pub readonly totals: List<Weight> }
  where totals.size == times.size + 1

pub fn Tally.new(take steps: List<Step>) -> Tally fails TooHeavy {
  steps.sort_by_int(step => step.time.micros())
  var totals: List<Weight> = [0], total: Weight = 0
  for step in steps {
    total = total.checked_add(step.weight) else fail TooHeavy {}
    totals.push(total)
  }

  Tally { times: steps.map(step => step.time), totals }
}

pub fn Tally.count_before(self, time: Moment) -> Size { @times.partition_point(at => at < time) }

pub fn Tally.count_through(self, time: Moment) -> Size { @times.partition_point(at => at <= time) }

pub fn Tally.weight_before(self, time: Moment) -> Weight { @totals[@count_before(time)] }

pub fn Tally.weight_through(self, time: Moment) -> Weight { @totals[@count_through(time)] }
