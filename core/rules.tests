import ./logs { zone_named }

fn lasting(length: Duration) -> Span { Span { from: Moment.epoch(), to: Moment.epoch() + length } }

test "a span needs a second window once its ends are a whole window apart" {
  rule = Rule.per_window(100, 1m)
  expect rule.capacity_needed(201, lasting(1m - 1us)) == 201
  expect rule.capacity_needed(201, lasting(1m)) == 101
  expect rule.capacity_needed(201, lasting(2m)) == 67
}

test "a bucket needs the weight that its whole refilled tokens don't cover" {
  rule = Rule.token_bucket(3, 1s, 5)
  expect rule.capacity_needed(10, lasting(0s)) == 10
  expect rule.capacity_needed(10, lasting(333_333us)) == 10
  expect rule.capacity_needed(10, lasting(333_334us)) == 9
  expect rule.capacity_needed(10, lasting(1h)) == 0
}

test "the largest rates, weights and spans don't overflow" {
  most = Int.max_value()
  always = Span.all_time()
  expect Rule.token_bucket(most, 1us, 0).capacity_needed(most, always) == 0
  expect Rule.token_bucket(0, 1us, 0).capacity_needed(most, always) == most
  expect Rule.per_window(0, 1us).capacity_needed(most, always) == 8
}

test "changing the capacity keeps the window's length or the bucket's rate" {
  expect "{Rule.per_window(100, 1m).with_capacity(7)}" == "7 in any 60s"
  expect "{Rule.token_bucket(3, 1s, 5).with_capacity(7)}" == "3 per 1s with a burst of 7"
}

test "a quota's text gives its weight and its resets, and its rate is for an average period" {
  monthly = Rule.quota(10, Resets.monthly(31, zone_named("Asia/Tokyo")))
  expect "{monthly.with_capacity(7)}" == "7 each month from day 31 in Asia/Tokyo"
  expect monthly.rate() == Rate { weight: 10, per: 2_629_746s }
  expect "{Rule.quota(0, Resets.fixed(1m))}" == "0 every 60s from 1970-01-01T00:00:00.000Z"
}

test "a weight is within the allowance just when the capacity that it needs is" (
  rule: Rule,
  weight: Weight,
  span: Span,
) {
  expect (weight <= rule.allowance(span)) == (rule.capacity_needed(weight, span) <= rule.capacity())
}
