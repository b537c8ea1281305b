// Times an audit, for the scripts in test/.
import rateaudit { Decision, Finding, Limit }

// Every decision must be under a limit, and every finding must be as expected, so that an audit
// can't pass by skipping its work.
pub fn time_audit(log: [Decision], limits: [Limit], is_expected: fn(Finding) -> Bool) -> Duration {
  start = Clock.monotonic()
  report = rateaudit.audit(log, limits, :complete) catch e { panic("{e}") }
  if not report.findings.all(finding => is_expected(finding)) { panic("a finding is wrong") }
  if not report.unlimited.is_empty() { panic("a decision was left out") }
  Clock.monotonic() - start
}
