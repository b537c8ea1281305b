fn step(seconds: Int, weight: Weight) -> Step {
  Step { time: Moment.from_seconds(seconds), weight }
}

test "steps at the very time count as through it, and not as before it" {
  tally = Tally([step(9, 100), step(5, 1), step(2, 10), step(5, 2)])
  expect tally.weight_before(Moment.from_seconds(5)) == 10
  expect tally.weight_through(Moment.from_seconds(5)) == 13
  expect tally.weight_through(Moment.from_seconds(1)) == 0
  expect tally.weight_before(Moment.from_seconds(10)) == 113
}

test "a total that doesn't fit is refused" {
  expect Tally([step(0, Int.max_value()), step(0, 0)]) succeeds
  expect Tally([step(0, Int.max_value()), step(0, 1)]) fails TooHeavy {}
}
