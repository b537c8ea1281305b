// What the searches for heavy traffic take and return.
import ./rules { Rule, Weight }
import ./spans { Span }

// A weight that counts against a limit from some moment in a span.
pub data Charge { time: Span, weight: Weight }

// Some weight during a span, and the capacity that a rule needs in order to admit it.
pub data Reading { span: Span, weight: Weight, needed: Weight }

pub fn Reading.new(rule: Rule, span: Span, weight: Weight) -> Reading {
  Reading { span, weight, needed: rule.capacity_needed(weight, span) }
}
