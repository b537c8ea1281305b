// Audits a rate limiter against the limits that were promised.

pub module

import ./core/decisions
import ./core/rules
import ./core/scopes
import ./core/spans

pub type Span = spans.Span
pub type Weight = rules.Weight
pub type Rate = rules.Rate
pub type Rule = rules.Rule
pub type Outcome = decisions.Outcome
pub type Decision = decisions.Decision
pub type Scope = scopes.Scope
