// Tests of whole audits, with several limits and keys at once.
import random
import rate_limit
import time { Day }
import ./core/logs { admitted, during, refused, zone_named }
import ./core/model {
  Small, SmallCharge, SmallResets, SmallRule, Event, Kind, Term, Tick, placements, ticks,
  weight_during,
}
import ./core/violation_check { is_borne_out }

type Who = ann | bob | cy | ann_and_cy
type Sharing = everyone | each_user | each_tenant | acme | bob_and_cy

data Request { who: Who, charge: SmallCharge, outcome: Outcome }
data Promise { sharing: Sharing, rule: SmallRule, term: Term = Term {} }

// The ticks that an excerpt covers. An end that's none is open. Otherwise there's always a tick
// beyond it, for traffic that it left out.
data Excerpt { from: Tick?, to: Tick? } where 1 <= (from else 1) <= (to else 11)

fn Excerpt.span(self) -> Span { Term { first: @from, last: @to }.span() }

type Requests = List<Request> where it.size <= 5
type Promises = List<Promise> where it.size <= 3

table keys_of(who: Who) -> List<Text> {
  :ann        => ["acme/ann"]
  :bob        => ["acme/bob"]
  :cy         => ["zen/cy"]
  :ann_and_cy => ["acme/ann", "zen/cy"]
}

table scope_of(sharing: Sharing) -> Scope {
  :everyone    => :everyone
  :each_user   => :each_key
  :each_tenant => :each_under("")
  :acme        => :key("acme")
  :bob_and_cy  => :group(["acme/bob", "zen"])
}

// Who draws on each pool, written out by hand.
table pools_of(sharing: Sharing) -> List<List<Who>> {
  :everyone    => [[:ann, :bob, :cy, :ann_and_cy]]
  :each_user   => [[:ann, :ann_and_cy], [:bob], [:cy, :ann_and_cy]]
  :each_tenant => [[:ann, :bob, :ann_and_cy], [:cy, :ann_and_cy]]
  :acme        => [[:ann, :bob, :ann_and_cy]]
  :bob_and_cy  => [[:bob, :cy, :ann_and_cy]]
}

// The names of those pools, in the same order.
table names_of(sharing: Sharing) -> List<Text> {
  :everyone    => [""]
  :each_user   => ["acme/ann", "acme/bob", "zen/cy"]
  :each_tenant => ["acme", "zen"]
  :acme        => ["acme"]
  :bob_and_cy  => [""]
}

fn log_of(requests: [Request]) -> List<Decision> {
  requests.map(each => Decision {
    ..each.charge.decision("", each.outcome),
    keys: keys_of(each.who),
  })
}

fn without_span(promise: Promise) -> Promise { Promise { ..promise, term: Term {} } }

fn audit_of(requests: [Request], promises: [Promise], excerpt: Excerpt? = none) -> Report {
  limits = promises.map(each => Limit {
    name: "",
    scope: scope_of(each.sharing),
    rule: each.rule.rule(),
    in_force: each.term.span(),
  })

  audit(
    log_of(requests),
    limits,
    if excerpt is some(part) { :during(part.span()) } else { :complete },
  )
}

fn admitted_to(pool: [Who], requests: [Request]) -> List<SmallCharge> {
  requests.filter(each => each.outcome is :admitted and pool.has(each.who)).map(each => each.charge)
}

// The traffic outside an excerpt that's worst for a request at `now`. It takes the whole limit, as
// late as it can on each side.
fn left_out(excerpt: Excerpt?, capacity: Int, now: Int) -> List<Event> {
  part = excerpt else return []
  [part.from.map(from => min(now, from - 1)), part.to.map(to => max(now, to + 1))].filter_map(
    at => Event { at: try at, weight: capacity }
  )
}

fn could_be_full(
  promise: Promise,
  refusal: Request,
  requests: [Request],
  excerpt: Excerpt?,
) -> Bool {
  capacity = promise.rule.capacity()
  for pool in pools_of(promise.sharing).filter(pool => pool.has(refusal.who)) {
    for events in placements(admitted_to(pool, requests)) {
      for now in refusal.charge.ticks().filter(at => promise.term.has(at)) {
        counted = promise.term.counted(events + left_out(excerpt, capacity, now))
        if not promise.rule.has_room(counted, now, refusal.charge.weight) { return true }
      }
    }
  }

  false
}

fn could_cover(promise: Promise, request: Request) -> Bool {
  pools_of(promise.sharing).flatten().has(request.who)
    and request.charge.ticks().any(at => promise.term.has(at))
}

// What the limit counts of these admissions, for each way that their times can fall.
fn worlds_of(promise: Promise, charges: [SmallCharge]) -> List<List<Event>> {
  placements(charges).map(events => promise.term.counted(events))
}

// The capacity that a pool needed, for its kindest and its harshest times, and the admissions that
// the limit is sure to count.
data Needs { pool: Text, least: Int, most: Int, charges: List<SmallCharge> }

// Leaves out the pools that admitted nothing while the limit was in force.
fn needs_of(promise: Promise, requests: [Request]) -> List<Needs> {
  var all = List<Needs>()
  for at, pool in pools_of(promise.sharing) {
    charges = admitted_to(pool, requests)
    worlds = worlds_of(promise, charges)
    if worlds.all(events => events.is_empty()) { continue }
    needs = worlds.map(events => promise.rule.most_in_use(events))
    all.push(Needs {
      pool: names_of(promise.sharing)[at],
      least: needs.min() else 0,
      most: needs.max() else 0,
      charges: charges.filter(charge => charge.ticks().all(now => promise.term.has(now))),
    })
  }

  all
}

fn expect_peaks(peaks: [Peak], promise: Promise, requests: [Request]) {
  modeled = needs_of(promise, requests)
  expect peaks.map(peak => peak.pool).sorted() == modeled.map(needs => needs.pool)
  expect peaks.map(peak => peak.possible.needed)
    == modeled.map(needs => needs.most).sorted().reversed()
  for needs in modeled {
    peak = peaks.first_where(peak => peak.pool == needs.pool) else panic("no peak")
    expect peak.possible.needed == needs.most
    expect promise.rule.plainly_needed(needs.charges) <= peak.certain.needed <= needs.least
  }
}

fn expect_borne_out(finding: Finding, log: [Decision]) {
  for violation in finding.violations { expect is_borne_out(violation, log, finding.limit) }
}

fn expect_as_modeled(requests: [Request], promises: [Promise], excerpt: Excerpt?) {
  report = audit_of(requests, promises, excerpt)
  for at, request in requests {
    excuses = promises.map(each => {
      request.outcome is :refused and could_be_full(each, request, requests, excerpt)
    })

    expect report.findings.map(finding => finding.justifiable_refusals.has(at)) == excuses
    expect report.needless_refusals.has(at)
      == (request.outcome is :refused and not excuses.has(true))
    expect report.unlimited.has(at) == not promises.any(each => could_cover(each, request))
  }

  for at, promise in promises {
    worlds =
      pools_of(promise.sharing).flat_map(pool => worlds_of(promise, admitted_to(pool, requests)))
    most = worlds.map(events => promise.rule.most_in_use(events)).max() else 0
    expect report.findings[at].tightest.capacity() == most
    expect report.findings[at].violations.is_empty() == (most <= promise.rule.capacity())
    expect_peaks(report.findings[at].peaks, promise, requests)
    expect_borne_out(report.findings[at], log_of(requests))
    for violation in report.findings[at].violations {
      listed = violation.burst.admissions.map(each => requests[each].charge)
      breaks = worlds_of(promise, listed)
        .map(events => promise.rule.most_in_use(events) > promise.rule.capacity())
      expect breaks.has(true)
      if violation.certainty is :definite { expect not breaks.has(false) }
    }
  }
}

test "an audit agrees with the model under any mix of limits" (
  requests: Requests,
  promises: Promises,
) {
  expect_as_modeled(requests, promises, none)
  expect_as_modeled(requests, promises.map(without_span), none)
}

test "an audit of an excerpt agrees with the model" (
  requests: Requests,
  promises: Promises,
  excerpt: Excerpt,
) {
  expect_as_modeled(requests, promises, excerpt)
  expect_as_modeled(requests, promises.map(without_span), excerpt)
}

test "a refusal at each tick in and around an excerpt agrees with the model" {
  admission = Request {
    who: :bob,
    charge: SmallCharge { from: 3, slack: 2, weight: 1 },
    outcome: :admitted,
  }

  promises = [
    Promise { sharing: :each_user, rule: SmallRule { kind: :window, weight: 2, per: 2, burst: 0 } },
    Promise {
      sharing: :acme,
      rule: SmallRule { kind: each(Kind.all), weight: 2, per: 3, burst: 3 },
    },
  ]

  charge = SmallCharge { from: each(0..12), slack: each(0, 1), weight: each(0..3) }
  refusal = Request { who: :ann, charge, outcome: :refused }
  expect_as_modeled([admission, refusal], promises, Excerpt { from: 2, to: 10 })
}

test "a limit that starts or ends at each tick agrees with the model" {
  requests = [
    (2, 2, Outcome.admitted),
    (4, 1, :admitted),
    (5, 3, :admitted),
    (3, 1, :refused),
    (6, 3, :refused),
  ].map(((from, slack, outcome)) => Request {
    who: :ann,
    charge: SmallCharge { from: Tick(from), slack: Small(slack), weight: 1 },
    outcome,
  })

  edge = Tick(each(0..12))
  promise = Promise {
    sharing: :each_user,
    rule: SmallRule { kind: each(Kind.all), weight: each(1, 2), per: 5, burst: 2 },
    term: each(Term { first: edge }, Term { last: edge }, Term { first: edge, last: edge }),
  }

  expect_as_modeled(requests, [promise], none)
  expect_as_modeled(requests, [promise], Excerpt { from: 3, to: 8 })
}

test "giving one limit a span never changes the finding for another" (
  requests: List<Request>,
  changed: Promise,
  others: Promises,
  excerpt: Excerpt?,
) {
  expect audit_of(requests, [changed] + others, excerpt).findings[1..]
    == audit_of(requests, [without_span(changed)] + others, excerpt).findings[1..]
}

test "a limit has the same finding alone as among many others with spans" (
  requests: List<Request>,
  promises: Promises,
  terms: [Term; 3],
  excerpt: Excerpt?,
) {
  many = promises.flat_map(promise => terms.map(term => Promise { ..promise, term }))
  report = audit_of(requests, many, excerpt)
  expect report.findings == many.map(each => audit_of(requests, [each], excerpt).findings[0])
  for at, request in requests {
    expect report.unlimited.has(at) == not many.any(each => could_cover(each, request))
  }
}

test "every pool's heaviest window agrees with the model" (requests: Requests, promise: Promise) {
  rule = SmallRule { ..promise.rule, kind: :window }
  peaks = heaviest_windows(log_of(requests), scope_of(promise.sharing), rule.per * 1us)
  expect_peaks(peaks, Promise { sharing: promise.sharing, rule }, requests)
}

test "the allowance at each rate agrees with the model, over all the pools" (
  requests: Requests,
  sharing: Sharing,
  drawn: List<SmallRule>,
) {
  rules = drawn.map(rule => SmallRule { ..rule, kind: :bucket })
  rates = rules.map(rule => rule.rule().rate())
  allowances = burst_allowances(log_of(requests), scope_of(sharing), rates)
  expect allowances.map(allowance => allowance.rate) == rates
  for at, allowance in allowances {
    modeled = needs_of(Promise { sharing, rule: rules[at] }, requests)
    expect allowance.at_most == (modeled.map(needs => needs.most).max() else 0)
    expect allowance.at_least <= (modeled.map(needs => needs.least).max() else 0)
    expect allowance.at_least
      == (modeled.map(needs => rules[at].plainly_needed(needs.charges)).max() else 0)
    expect (allowance.worst is none) == modeled.is_empty()
    if allowance.worst is some(peak) {
      expect peak.possible.needed == allowance.at_most
      expect modeled.any(needs => needs.pool == peak.pool and needs.most == allowance.at_most)
    }
  }
}

test "a statement gives the least and the most that any times put in each period" (
  requests: Requests,
  sharing: Sharing,
  small: SmallResets,
) {
  var modeled = List<PeriodUse>()
  for at, pool in pools_of(sharing) {
    charges = admitted_to(pool, requests)
    ends = charges.flat_map(charge => [Int(charge.from), charge.from + charge.slack])
    for from in Set.of(ends.map(end => small.last_by(end))).keys().sorted() {
      to = from + small.per - 1
      used = placements(charges).map(events => weight_during(events, from, to))
      modeled.push(PeriodUse {
        pool: names_of(sharing)[at],
        period: ticks(from, to),
        at_least: used.min() else 0,
        at_most: used.max() else 0,
      })
    }
  }

  expect statement_of_use(log_of(requests), scope_of(sharing), small.resets()) == modeled
}

test "one pool can set at_least, and another at_most" {
  log = List.filled(3, admitted("ann", 0)) + List.filled(5, admitted("bob", 0, 10s))
  allowance = burst_allowances(log, :each_key, [Rate { weight: 1, per: 1s }])[0]
  expect (allowance.at_least, allowance.at_most, allowance.worst?.pool else "") == (3, 5, "bob")
}

// What a finding says, apart from the positions in the log.
fn summary(finding: Finding) -> Text {
  violations =
    finding.violations.map(each => (each.pool, each.certainty, each.period, each.burst.weight))
  peaks = finding.peaks.map(peak => (peak.pool, peak.certain.needed, peak.possible.needed))
  "{violations} {peaks} {finding.tightest}"
}

test "the log's order changes no verdict" (requests: List<Request>, promises: Promises, seed: u32) {
  var rng = random.new(seed), order = List.filled_by(requests.size, at => at)
  rng.shuffle(edit order)
  for promised in [promises, promises.map(without_span)] {
    report = audit_of(requests, promised)
    shuffled = audit_of(order.map(at => requests[at]), promised)
    expect shuffled.findings.map(summary) == report.findings.map(summary)
    expect shuffled.needless_refusals.map(at => order[at]).sorted() == report.needless_refusals
  }
}

test "the log's order changes no measurement" (
  requests: List<Request>,
  promise: Promise,
  seed: u32,
) {
  var rng = random.new(seed), shuffled = requests
  rng.shuffle(edit shuffled)
  scope = scope_of(promise.sharing)
  rate = promise.rule.rule().rate()
  measured = [requests, shuffled].map(order => {
    peaks = heaviest_windows(log_of(order), scope, rate.per)
    allowance = burst_allowances(log_of(order), scope, [rate])[0]
    ranges = peaks.map(peak => (peak.pool, peak.certain.needed, peak.possible.needed))
    (ranges, allowance.at_least, allowance.at_most, allowance.worst?.pool else "")
  })

  expect measured[0] == measured[1]
}

// Logs what std's own limiters, or a counter that's cleared at each reset, decide about random
// traffic, by a clock that's off by up to `skew`.
fn limited_traffic(rule: Rule, skew: Duration, seed: u32) -> List<Decision> {
  var rng = random.new(seed), elapsed = 0s, log = List<Decision>()
  start = Clock.monotonic()
  refill = rate_limit.BucketLimit {
    n: rule.rate().weight,
    per: rule.rate().per,
    burst: rule.capacity(),
  }

  var bucket = rate_limit.Bucket.full(refill, start), window = rate_limit.Window.new()
  var used = 0, next_reset = rule.rate().per
  for _ in 0..400 {
    elapsed += (1 + rng.below(100)) * 1ms
    weight = 1 + rng.below(3)
    is_allowed = match rule {
      :window(rate) => window.try_take_many(
        rate_limit.WindowLimit { n: rate.weight, per: rate.per },
        start + elapsed,
        weight,
      ) is :allowed
      :bucket(_, _) => bucket.try_take_many(refill, start + elapsed, weight) is :allowed
      :quota(quota, _) => {
        if elapsed >= next_reset { (used, next_reset) = (0, next_reset + rule.rate().per) }
        fits = used + weight <= quota
        if fits { used += weight }
        fits
      }
    }

    recorded = Moment.epoch() + elapsed + rng.below(2 * skew.micros() + 1) * 1us - skew
    outcome: Outcome = if is_allowed { :admitted } else { :refused }
    log.push(Decision { keys: ["ann"], time: Span.around(recorded, skew), weight, outcome })
  }

  log
}

fn one_of_each_kind() -> List<Rule> {
  [Rule.per_window(20, 1s), Rule.token_bucket(17, 1s, 8), Rule.quota(20, Resets.fixed(1s))]
}

test "a correct limiter is never accused, however bad its clock is" (seed: u32) {
  for rule in one_of_each_kind() {
    for skew in [0s, 20ms, 3s] {
      log = limited_traffic(rule, skew, seed)
      report = audit(log, [Limit { name: "", scope: :each_key, rule }], :complete)
      expect log.any(decision => decision.outcome is :refused)
      expect report.needless_refusals == []
      expect report.findings[0].violations.all(each => each.certainty is :possible and skew > 0s)
    }
  }
}

test "an excerpt doesn't make a correct limiter's refusals look needless" (seed: u32) {
  recorded = during(5000, 15_000)
  for rule in one_of_each_kind() {
    for skew in [0s, 20ms] {
      log = limited_traffic(rule, skew, seed).filter(decision => decision.time.overlaps(recorded))
      promised = Limit { name: "", scope: :each_key, rule }
      expect audit(log, [promised], :during(recorded)).needless_refusals == []
    }
  }
}

test "a limiter that's set too high or too low is caught" (seed: u32) {
  for rule in one_of_each_kind() {
    log = limited_traffic(rule, 1ms, seed)
    strict = Limit { name: "", scope: :each_key, rule: rule.with_capacity(rule.capacity() - 3) }
    expect audit(log, [strict], :complete).findings[0].violations
      .any(each => each.certainty is :definite)
    generous = Limit { ..strict, rule: rule.with_capacity(rule.capacity() + 6) }
    expect not audit(log, [generous], :complete).needless_refusals.is_empty()
  }
}

test "an empty log breaks nothing" {
  report =
    audit([], [Limit { name: "", scope: :everyone, rule: Rule.per_window(5, 1s) }], :complete)
  expect report.findings[0].violations == [] and report.findings[0].tightest.capacity() == 0
}

test "weights that can't be added up are refused" {
  log = [admitted("ann", 0, weight: Int.max_value()), admitted("bob", 0), refused("ann", 0)]
  rule = Rule.token_bucket(Int.max_value(), 1us, Int.max_value())
  expect audit(log, [Limit { name: "", scope: :each_key, rule }], :complete).needless_refusals == []
  expect audit(log, [Limit { name: "", scope: :everyone, rule }], :complete) fails TooHeavy {}
  expect heaviest_windows(log, :everyone, 1s) fails TooHeavy {}
  expect burst_allowances(log, :everyone, [rule.rate()]) fails TooHeavy {}
  expect statement_of_use(log, :each_key, Resets.fixed(1s)).size == 2
  expect statement_of_use(log, :everyone, Resets.fixed(1s)) fails TooHeavy {}
}

test "any times, weights and limits give a report with sound arithmetic" (
  log: List<Decision>,
  limits: List<Limit>,
  coverage: Coverage,
) {
  expect_sound_arithmetic(log, limits, coverage)
  always = limits.map(limit => Limit { ..limit, in_force: Span.all_time() })
  expect_sound_arithmetic(log, always, coverage)
}

test "so do daily and monthly quotas" (
  log: List<Decision>,
  weight: Weight,
  day: Day?,
  in_force: Span,
  coverage: Coverage,
) {
  zone = zone_named("Pacific/Apia")
  resets = if day is some(monthly) { Resets.monthly(monthly, zone) } else { Resets.daily(zone) }
  limit = Limit { name: "", scope: :everyone, rule: Rule.quota(weight, resets) }
  expect_sound_arithmetic(log, [limit, Limit { ..limit, in_force }], coverage)
}

fn expect_sound_arithmetic(log: [Decision], limits: [Limit], coverage: Coverage) {
  report = audit(log, limits, coverage) catch _ {
    var total = i128(0)
    for decision in log { total += decision.weight }
    expect total > Int.max_value()
    return
  }

  for finding in report.findings {
    expect finding.peaks.all(peak => peak.certain.needed <= peak.possible.needed)
    expect_borne_out(finding, log)
    for violation in finding.violations {
      expect violation.burst.admissions.sum(at => Int(log[at].weight)) == violation.burst.weight
      expect violation.burst.weight > violation.allowed
    }
  }
}

fn report_unless_too_heavy(log: [Decision], limits: [Limit], coverage: Coverage) -> Report? {
  audit(log, limits, coverage) catch _ { none }
}

test "an excerpt of all time gives the same report as a complete log" (
  log: List<Decision>,
  limits: List<Limit>,
) {
  vague = log.map(decision => Decision { ..decision, time: Span.all_time() })
  always = limits.map(limit => Limit { ..limit, in_force: Span.all_time() })
  for (decisions, promised) in [(log, limits), (log, always), (vague, always)] {
    expect report_unless_too_heavy(decisions, promised, :during(Span.all_time()))
      == report_unless_too_heavy(decisions, promised, :complete)
  }
}

test "an excerpt fails just where a complete log would, however large its limits are" (
  log: List<Decision>,
  limits: List<Limit>,
  recorded: Span,
) {
  largest = limits.map(limit => Limit { ..limit, rule: limit.rule.with_capacity(Int.max_value()) })
  for promised in [limits, largest] {
    expect (report_unless_too_heavy(log, promised, :during(recorded)) is none)
      == (report_unless_too_heavy(log, limits, :complete) is none)
  }
}
