// Shorthands for running an audit, and for the parts of its report that tests compare.
import ./audits { Finding, Report, audit }
import ./decisions { Decision }
import ./peaks { Peak }
import ./promises { Limit }
import ./refusals { Coverage }
import ./rules { Rule, Weight }
import ./spans { Span }
import ./violations { Certainty }

pub fn each_key(rule: Rule, in_force: Span = Span.all_time()) -> Limit {
  Limit { name: "", scope: :each_key, rule, in_force }
}

// The finding for one rule on each key.
pub fn judged(log: [Decision], rule: Rule, coverage: Coverage = :complete) -> Finding {
  audit(log, [each_key(rule)], coverage).findings[0]
}

pub fn needless(log: [Decision], limits: [Limit], coverage: Coverage = :complete) -> List<Size> {
  audit(log, limits, coverage).needless_refusals
}

// The refusals that each limit could justify.
pub fn excuses(report: Report) -> List<List<Size>> {
  report.findings.map(finding => finding.justifiable_refusals)
}

// Each violation's certainty, its weight and what was allowed.
pub fn excesses(finding: Finding) -> List<(Certainty, Weight, Weight)> {
  finding.violations.map(each => (each.certainty, each.burst.weight, each.allowed))
}

// Each violation's certainty, and the admissions that it lists.
pub fn accused(finding: Finding) -> List<(Certainty, List<Size>)> {
  finding.violations.map(each => (each.certainty, each.burst.admissions))
}

pub fn tightest(finding: Finding) -> Weight { finding.tightest.capacity() }

pub fn range_of(peak: Peak) -> (Weight, Weight) { (peak.certain.needed, peak.possible.needed) }
