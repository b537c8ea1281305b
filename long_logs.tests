// Tests on logs that are too long for the model to try every way that their times can fall. These
// try one way for each tick, in which every admission comes as near to that tick as it can. That
// puts all that a period could hold inside it, so the harshest times are among them.
import random
import ./rateaudit { Decision, Finding, Limit, Rate, Resets, Rule, Span, Violation }
import ./core/model { ticks }

const last_tick = 160

data Admission { from: Int, to: Int, weight: Int }

// Bunches of traffic with lulls between them, from clocks that range from exact to very bad.
fn draw_admissions(edit rng: random.Rng) -> List<Admission> {
  var admissions = List<Admission>()
  vagueness = [1, 2, 5, 20][rng.below(4)]
  for _ in 0..1 + rng.below(8) {
    start = rng.below(100)
    for _ in 0..rng.below(20) {
      from = start + rng.below(20)
      slack = rng.below(if rng.below(20) == 0 { 40 } else { vagueness })
      admissions.push(Admission { from, to: from + slack, weight: rng.below(6) })
    }
  }

  rng.shuffle(edit admissions)
  admissions
}

fn draw_rule(edit rng: random.Rng) -> Rule {
  rate = Rate { weight: rng.below(25), per: (1 + rng.below(10)) * 1us }
  match rng.below(3) {
    0 => :window(rate)
    1 => :bucket(rate, rng.below(25))
    else => :quota(rate.weight, Resets.fixed(rate.per))
  }
}

// Plays the admissions through a plain limiter, and says how much of it is in use at each tick.
fn usage(rule: Rule, admissions: [Admission], time_of: fn(Admission) -> Int) -> List<Int> {
  var arrived = List.filled(last_tick, 0), in_use = List<Int>(), missing = 0
  for admission in admissions { arrived[time_of(admission)] += admission.weight }
  per = rule.rate().per.micros()
  for now, weight in arrived {
    missing = max(missing - rule.rate().weight, 0) + weight * per
    in_use.push(match rule {
      :window(_) => arrived[max(now + 1 - per, 0)..now + 1].sum()
      :bucket(_, _) => missing.ceil_div(per)
      :quota(_, _) => arrived[now - now % per..now + 1].sum()
    })
  }

  in_use
}

fn nearest(admission: Admission, tick: Int) -> Int { min(max(tick, admission.from), admission.to) }

fn usage_near(rule: Rule, admissions: [Admission], tick: Int) -> List<Int> {
  usage(rule, admissions, each => nearest(each, tick))
}

// The capacity that's needed when the times gather at each tick, and when they fall at random.
fn needs(rule: Rule, admissions: [Admission], edit rng: random.Rng) -> List<Int> {
  var found = List.filled_by(last_tick, tick => usage_near(rule, admissions, tick).max() else 0)
  for _ in 0..20 {
    scattered = usage(rule, admissions, each => each.from + rng.below(each.to - each.from + 1))
    found.push(scattered.max() else 0)
  }

  found
}

fn log_of(admissions: [Admission]) -> List<Decision> {
  admissions.map(each => Decision {
    keys: ["ann"],
    time: ticks(each.from, each.to),
    outcome: :admitted,
    weight: each.weight,
  })
}

fn violations_of(rule: Rule, admissions: [Admission]) -> List<Violation> {
  limit = Limit { name: "", scope: :everyone, rule }
  rateaudit.audit(log_of(admissions), [limit], :complete).findings[0].violations
}

test "each violation in a long log is borne out by the admissions that it lists" (seed: u32) {
  var rng = random.new(seed)
  admissions = draw_admissions(edit rng)
  rule = draw_rule(edit rng)
  for violation in violations_of(rule, admissions) {
    listed = violation.burst.admissions.map(at => admissions[at])
    expect Set.of(violation.burst.admissions).size == listed.size
    expect listed.sum(each => each.weight) == violation.burst.weight
    expect violation.burst.weight > violation.allowed
    expect violation.period.contains(violation.burst.span)

    breaks = needs(rule, listed, edit rng).map(needed => needed > rule.capacity())
    expect breaks.has(true)
    if violation.certainty is :definite { expect not breaks.has(false) }
  }
}

// One heavy admission, or a leak over several windows or periods, may have shorter violations in
// it.
fn may_surround_others(violation: Violation, rule: Rule) -> Bool {
  violation.burst.admissions.size == 1
    or (rule is not :bucket(_, _) and violation.burst.span.length() >= rule.rate().per)
}

test "violations are in order, share no admission, and those of one kind are apart" (seed: u32) {
  var rng = random.new(seed)
  admissions = draw_admissions(edit rng)
  rule = draw_rule(edit rng)
  violations = violations_of(rule, admissions)
  listed = violations.flat_map(violation => violation.burst.admissions)
  expect Set.of(listed).size == listed.size
  for at, violation in violations {
    for earlier in violations[..at] {
      expect earlier.period.from <= violation.period.from
      if earlier.certainty == violation.certainty and earlier.period.overlaps(violation.period) {
        expect violation.certainty is :definite
        expect may_surround_others(earlier, rule) or may_surround_others(violation, rule)
      }
    }
  }
}

test "what falls outside the violations keeps to the limit" (seed: u32) {
  var rng = random.new(seed)
  admissions = draw_admissions(edit rng)
  rule = draw_rule(edit rng)
  violations = violations_of(rule, admissions)
  is_reported =
    List.filled_by(last_tick, at => violations.any(each => each.period.contains(ticks(at, at))))
  for tick in 0..last_tick {
    outside = admissions.filter(each => not is_reported[nearest(each, tick)])
    expect usage_near(rule, outside, tick).all(in_use => in_use <= rule.capacity())
  }
}

// Whether one admission is too heavy, or some must share a window, outrun the bucket or overfill
// a run of a quota's periods.
fn plainly_breaks(rule: Rule, admissions: [Admission]) -> Bool {
  if admissions.any(each => each.weight > rule.capacity()) { return true }
  per = rule.rate().per.micros()
  by_end = admissions.sorted_by(each => each.to)
  for first in admissions {
    var weight = 0
    for last in by_end {
      if last.from < first.from { continue }
      weight += last.weight
      length = last.to - first.from
      is_over = match rule {
        :window(rate) => length < per and weight > rate.weight
        :bucket(rate, burst) => (weight - burst) * per > rate.weight * length
        :quota(quota, _) => weight > quota * (last.to / per - first.from / per + 1)
      }

      if is_over { return true }
    }
  }

  false
}

test "no plain violation is left outside the definite ones" (seed: u32) {
  var rng = random.new(seed)
  admissions = draw_admissions(edit rng)
  rule = draw_rule(edit rng)
  definite = violations_of(rule, admissions).filter(each => each.certainty is :definite)
  outside = admissions.filter(each => {
    not definite.any(violation => violation.period.contains(ticks(each.from, each.to)))
  })

  expect not plainly_breaks(rule, outside)
}

test "the measurements of a long log bracket what its times need" (seed: u32) {
  var rng = random.new(seed)
  admissions = draw_admissions(edit rng)
  rule = draw_rule(edit rng)
  log = log_of(admissions)
  finding =
    rateaudit.audit(log, [Limit { name: "", scope: :everyone, rule }], :complete).findings[0]
  found = needs(rule, admissions, edit rng)
  expect finding.tightest.capacity() == found.max()
  expect finding.violations.is_empty() == found.all(needed => needed <= rule.capacity())

  measured = match rule {
    :window(rate) => rateaudit.heaviest_windows(log, :everyone, rate.per).first()
    :bucket(rate, _) => rateaudit.burst_allowances(log, :everyone, [rate])[0].worst
    :quota(_, _) => finding.peaks.first()
  }

  expect (measured is none) == log.is_empty()
  for peak in finding.peaks + [measured else return] {
    expect peak.possible.needed == found.max()
    expect found.all(needed => peak.certain.needed <= needed)
  }
}

fn positions_inside(span: Span, log: [Decision]) -> List<Size> {
  List.filled_by(log.size, at => Size(at)).filter(at => span.contains(log[at].time))
}

test "each overfilled period, overfilled run and heavy admission gets its definite violation" (
  seed: u32,
) {
  var rng = random.new(seed)
  admissions = draw_admissions(edit rng)
  log = log_of(admissions)
  (quota, per) = (rng.below(25), 1 + rng.below(10))
  violations = violations_of(Rule.quota(quota, Resets.fixed(per * 1us)), admissions)
  definite = violations.filter(each => each.certainty is :definite)
  for decision in log.filter(each => each.weight > quota) {
    expect definite.any(each => each.period.overlaps(decision.time))
  }

  periods = last_tick / per + 1
  for first in 0..periods {
    for count in 1..=periods - first {
      run = ticks(first * per, (first + count) * per - 1)
      if log.sum(each => if run.contains(each.time) { each.weight } else { 0 }) <= quota * count {
        continue
      }

      expect definite.any(each => each.period.overlaps(run))
      if count == 1 {
        expect definite
            .filter(each => each.period == run)
            .map(each => (each.burst.admissions, each.allowed))
          == [(positions_inside(run, log), quota)]
      }
    }
  }
}

fn finding_while(in_force: Span, rule: Rule, log: [Decision]) -> Finding {
  limit = Limit { name: "", scope: :everyone, rule, in_force }
  rateaudit.audit(log, [limit], :complete).findings[0]
}

test "a limit that starts and ends is held to just the admissions that fall in between" (
  seed: u32,
) {
  var rng = random.new(seed)
  admissions = draw_admissions(edit rng)
  rule = draw_rule(edit rng)
  first = rng.below(80)
  last = first + rng.below(80)
  finding = finding_while(ticks(first, last), rule, log_of(admissions))
  listed = finding.violations.flat_map(violation => violation.burst.admissions)
  expect Set.of(listed).size == listed.size

  is_reported = List.filled_by(
    last_tick,
    at => finding.violations.any(each => each.period.contains(ticks(at, at))),
  )

  var most = 0
  for tick in first..=last {
    counted = admissions.filter(each => first <= nearest(each, tick) <= last)
    most = max(most, usage_near(rule, counted, tick).max() else 0)
    outside = counted.filter(each => not is_reported[nearest(each, tick)])
    expect usage_near(rule, outside, tick).all(in_use => in_use <= rule.capacity())
  }

  expect finding.tightest.capacity() == most
  expect finding.violations.is_empty() == (most <= rule.capacity())
}

// What's said to hold wherever the times fall, apart from the positions in the log.
fn certainties(finding: Finding) -> Text {
  definite = finding.violations.filter(each => each.certainty is :definite)
  needed = finding.peaks.first()?.certain.needed else 0
  "{definite.map(each => (each.period, each.burst.weight, each.allowed))} {needed}"
}

test "what's definite is what the admissions that are surely in force show by themselves" (
  seed: u32,
) {
  var rng = random.new(seed)
  log = log_of(draw_admissions(edit rng))
  rule = draw_rule(edit rng)
  first = rng.below(80)
  in_force = ticks(first, first + rng.below(80))
  sure = log.filter(each => in_force.contains(each.time))
  expect certainties(finding_while(in_force, rule, log))
    == certainties(finding_while(Span.all_time(), rule, sure))
}

fn refused(requests: [Admission]) -> List<Decision> {
  log_of(requests).map(each => Decision { ..each, outcome: :refused })
}

// Plays the admissions through a bucket that stops at empty, and says whether it then holds this
// weight. Tokens are counted in parts, of which the rate's weight come back at each tick.
fn bucket_holds(rate: Rate, burst: Int, admissions: [Admission], now: Int, weight: Int) -> Bool {
  per = rate.per.micros()
  var held = burst * per, last = 0
  for admission in admissions.filter(each => each.from <= now).sorted_by(each => each.to) {
    held = min(held + (nearest(admission, now) - last) * rate.weight, burst * per)
    held -= min(admission.weight * per, held)
    last = nearest(admission, now)
  }

  min(held + (now - last) * rate.weight, burst * per) >= weight * per
}

test "a bucket justifies just the refusals that it could have held too little for" (seed: u32) {
  var rng = random.new(seed)
  (admissions, refusals) = (draw_admissions(edit rng), draw_admissions(edit rng))
  (rate, burst) = (draw_rule(edit rng).rate(), rng.below(25))
  log = refused(refusals) + log_of(admissions)
  justifiable = finding_while(Span.all_time(), :bucket(rate, burst), log).justifiable_refusals
  for at, refusal in refusals {
    held = List.filled_by(refusal.to - refusal.from + 1, late => {
      bucket_holds(rate, burst, admissions, refusal.from + late, refusal.weight)
    })

    expect justifiable.has(at) == held.has(false)
  }
}

test "an excerpt never calls a refusal of some weight needless if the whole log justifies it" (
  seed: u32,
) {
  var rng = random.new(seed)
  refusals = refused(draw_admissions(edit rng))
  admissions = log_of(draw_admissions(edit rng))
  (first, started) = (rng.below(80), rng.below(80))
  recorded = ticks(first, first + rng.below(80))
  kept = admissions.filter(each => recorded.overlaps(each.time) or rng.below(4) == 0)
  for in_force in [Span.all_time(), ticks(started, started + rng.below(80))] {
    limit = Limit { name: "", scope: :everyone, rule: draw_rule(edit rng), in_force }
    needless = rateaudit.audit(refusals + admissions, [limit], :complete).needless_refusals
    for at in rateaudit.audit(refusals + kept, [limit], :during(recorded)).needless_refusals {
      expect needless.has(at) or refusals[at].weight == 0
    }
  }
}
