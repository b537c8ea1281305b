// What a limit allows.
import ./meaning { permits }
import ./resets { Resets }
import ./spans { Span }

// What a request costs, in whatever unit its limits count.
pub type Weight = Int where it >= 0

pub data Rate { weight: Weight, per: Duration } where per > 0s

pub type Rule =
  // At most `rate.weight` in any period of length `rate.per`. Two admissions that are exactly that
  // far apart are in different windows.
  | window(Rate)
  // A token bucket that holds this burst allowance, and refills evenly at this sustained rate.
  | bucket(Rate, Weight)
  // At most this weight from each reset to just before the next. Nothing carries over.
  | quota(Weight, Resets)

pub fn Rule.per_window(weight: Weight, per: Duration) -> Rule {
  require per > 0s

  :window(Rate { weight, per })
}

pub fn Rule.token_bucket(weight: Weight, per: Duration, burst: Weight) -> Rule {
  require per > 0s

  :bucket(Rate { weight, per }, burst)
}

// What the rule admits in the long run. For a quota, that's its weight in an average period.
pub fn Rule.rate(self) -> Rate {
  match self {
    :window(rate) | :bucket(rate, _) => rate
    :quota(weight, resets) => Rate { weight, per: resets.average_length() }
  }
}

// The most that the rule admits at one instant.
pub fn Rule.capacity(self) -> Weight {
  match self {
    :window(rate) => rate.weight
    :bucket(_, burst) => burst
    :quota(weight, _) => weight
  }
}

// The same window length, sustained rate or resets, with another capacity.
pub fn Rule.with_capacity(self, capacity: Weight) -> Rule {
  match self {
    :window(rate) => :window(Rate { ..rate, weight: capacity })
    :bucket(rate, _) => :bucket(rate, capacity)
    :quota(_, resets) => :quota(capacity, resets)
  }
}

// The most that the rule admits during `span`.
pub fn Rule.allowance(self, span: Span) -> i128 {
  match self {
    :window(rate) => i128(rate.weight) * rate.windows_in(span)
    :bucket(rate, burst) => burst + rate.refill_during(span)
    :quota(weight, resets) => i128(weight) * resets.periods_in(span)
  }
}

// The least capacity with which this rule could admit `weight` during `span`.
pub fn Rule.capacity_needed(self, weight: Weight, span: Span) -> Weight {
  claim permits(self, weight + @capacity() - result, span.from.micros(), span.to.micros())
  claim every capacity: Weight {
    (capacity < result) == (weight > @with_capacity(capacity).allowance(span))
  }

  match self {
    :window(rate) => weight.ceil_div(rate.windows_in(span))
    :bucket(rate, _) => {
      refill = rate.refill_during(span)
      if refill >= weight { 0 } else { weight - Int(refill) }
    }
    :quota(_, resets) => weight.ceil_div(resets.periods_in(span))
  }
}

// How many windows, laid end to end, it takes to cover the span.
fn Rate.windows_in(self, span: Span) -> Int { span.length() / @per + 1 }

// The whole tokens that a bucket gains between the ends of the span.
fn Rate.refill_during(self, span: Span) -> i128 {
  i128(@weight) * span.length().micros() / @per.micros()
}

Rate is Shown {
  fn text(self) -> Text { "{@weight} per {@per}" }
}

Rule is Shown {
  fn text(self) -> Text {
    match self {
      :window(rate) => "{rate.weight} in any {rate.per}"
      :bucket(rate, burst) => "{rate} with a burst of {burst}"
      :quota(weight, resets) => "{weight} {resets}"
    }
  }
}
