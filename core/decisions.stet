// What a limiter decided, as it was recorded.
import ./rules { Weight }
import ./spans { Span }

pub type Outcome = admitted | refused

pub data Decision {
  // What the request counts against, such as its user and its address. A slash separates a key from
  // its parent, so "acme/alice" is under "acme".
  keys: List<Text>,
  // The decision was made at some moment in this span.
  time: Span,
  outcome: Outcome,
  weight: Weight = 1,
} where keys.size > 0
