# rateaudit
A Stet package that judges a rate limiter's recorded admissions and refusals against the limits that were promised, even when the log's times are uncertain. It reports definite and possible violations, needless refusals, the heaviest windows, each period's use, and the tightest limits that the traffic really obeyed.

Add it to a project with `stet add PATH/TO/THIS/FOLDER ops/rateaudit`, and then:

```stet
import ops/rateaudit { Decision, Limit, Outcome, Rule, Span }

// This log's clock is good to 5 ms.
fn logged(key: Str, ms: Int, outcome: Outcome) -> Decision {
  Decision { keys: [key], time: Span.around(Moment.from_ms(ms), 5ms), outcome, weight: 1 }
}

fn main() {
  log = [
    logged("acme/ann", 0, :admitted),
    logged("acme/ann", 400, :admitted),
    logged("acme/ann", 800, :admitted),
    logged("acme/bob", 900, :refused),  // His tenant was full.
    logged("zen/cy", 900, :refused),  // Nothing was.
  ]

  limits = [
    Limit { name: "user", scope: :each_key, rule: Rule.per_window(2, 1s) },
    Limit { name: "tenant", scope: :each_under(""), rule: Rule.token_bucket(1, 1m, burst: 3) },
  ]

  // For an excerpt of a longer log, pass :during(span) in place of :complete.
  report = rateaudit.audit(log, limits, :complete)
  for finding in report.findings {
    Console.print("{finding.limit.name} obeyed {finding.tightest}")
    for violation in finding.violations {
      Console.print("  {violation.certainty.name}: {violation.pool} {violation.burst.admissions}")
    }
  }

  Console.print("needless: {report.needless_refusals}")
}
```
```text
user obeyed 3 in any 1s
  definite: acme/ann [0, 1, 2]
tenant obeyed 1 per 60s with a burst of 3
needless: [4]
```
demo/main.stet is a longer example, which `stet run demo/main.stet` runs.

## What you pass
A **Decision** has one or more keys, a time, an outcome and a whole-number weight. The log can be in any order, and a report refers to decisions by their positions in it. A time is a `Span` of whole microseconds: `Span.exactly(t)`, `Span.around(t, 5ms)`, or `Span.truncated(t, 1s)` for a log that drops fractions of a second. If the limiter itself counts nanoseconds, make each span 1 µs longer.

A **Limit** has a rule and a scope, and may have a span in which it's in force (below). The rule is `Rule.per_window(100, 1m)`, for at most 100 in any minute, `Rule.token_bucket(5, 1s, burst: 20)`, or a quota (below). A window that opens at a customer's first request can't be stated. The scope sorts keys into *pools*, each of which gets the whole limit. A slash separates a key from its parent.

| Scope | Its pools |
|-|-|
| `:everyone` | One for all keys |
| `:each_key` | One for each distinct key |
| `:key("acme")` | One for acme and all that's under it |
| `:group(["acme", "zen/cy"])` | One for these keys and all that's under them |
| `:each_under("acme")` | One for each child of acme, with all that's under the child. `""` gives the top-level keys |

Keys that start with a slash need "/" as their parent: `:each_under("/")` gives "/api" and "/web" a pool each, where `:each_under("")` puts them in one.

To limit by both user and address, give a decision `keys: ["user/ann", "ip/10.0.0.1"]`, and use `:each_under("user")` and `:each_under("ip")`.

**Coverage** is `:complete` if the log goes back to when the limiter had its whole allowance. Otherwise it's `:during(span)`, and a refusal that traffic outside the span could justify isn't called needless. So an excerpt never calls a refusal of weight 1 or more needless if the whole log justifies it. Either end of the span may be open, and nothing comes before an open start or after an open end. The log needs every admission that could really have come in the span. So if you cut it by its recorded times, narrow the span at each end by the clock's uncertainty.

## Token buckets
- **A bucket refills continuously,** so `Rule.token_bucket(100, 1m, burst: 100)` gets a token back every 0.6 s. If yours is filled right up on the clock, as on each minute, state it as a quota: `Rule.quota(100, Resets.fixed(1m))`. A bucket that refills in other steps can't be stated, and may be accused of definite violations that it didn't commit.
- **When a refusal is judged, a bucket stops at empty.** An admission takes its weight or all that the bucket holds, whichever is less, and nothing is owed afterwards. The bucket justifies a refusal only if it could then have held less than the refused weight, so it never justifies a weight of 0. Before an excerpt it's at worst empty, even if the log has admissions there. If your limiter keeps a debt, its refusals after an overrun may be called needless.
- **A violation counts all the weight that was admitted,** as do peaks, tightest rules and burst allowances. So in busy traffic, a bucket's violation can last long after the overrun, and take in later ones.

## Quotas
A quota gives its whole weight back at each reset, and nothing carries over. It works with any scope, and beside other rules.

```stet
import time
import tzdata
import ops/rateaudit { Decision, Limit, Resets, Rule, Span }

fn admitted(at: Str, weight: Size) -> Decision {
  moment = time.parse(at) else panic("not a time")
  Decision { keys: ["acme"], time: Span.around(moment, 1s), outcome: :admitted, weight }
}

fn main() {
  // The second of these came within a second of midnight in Los Angeles.
  log = [admitted("2027-01-08T20:00:00Z", 9000), admitted("2027-01-09T08:00:00Z", 2000)]
  days = Resets.daily(tzdata.load("America/Los_Angeles") else panic("no such zone"))
  limit = Limit { name: "daily", scope: :each_key, rule: Rule.quota(10_000, days) }
  finding = rateaudit.audit(log, [limit], :complete).findings[0]
  Console.print("{finding.violations[0].certainty.name} violation, obeyed {finding.tightest}")
  for line in rateaudit.statement_of_use(log, :each_key, days) {
    Console.print("{line.pool} from {line.period.from}: {line.at_least} to {line.at_most}")
  }
}
```
```text
possible violation, obeyed 11000 each day in America/Los_Angeles
acme from 2027-01-08T08:00:00.000Z: 9000 to 11000
acme from 2027-01-09T08:00:00.000Z: 0 to 2000
```

| Resets | When they come |
|-|-|
| `Resets.fixed(1m)` | On each minute of the clock |
| `Resets.fixed(1h, moment)` | Every hour, before and after that moment |
| `Resets.daily(zone)` | At the start of each day in that `zone.Zone`, following its clock changes |
| `Resets.monthly(31, zone)` | At the start of that day of each month, or of the last day of a shorter month |

Daily and monthly resets come in the years 1 to 9998. `Resets.daily` can take 0.2 ms, so make one for each zone and share it. `==` on two that have the same zone compares all of its clock changes, which can take 15 ms. Since a rule may hold a zone, it can't be the key of a Map or a Set.

A period that's overfilled by the admissions surely inside it is one definite violation, which gives the whole period and lists them all. An admission that straddles a reset fell in just one period, so it can make a possible violation in either. That's definite if it's heavier than the quota, or if the periods together held more than all their quotas. Otherwise it may only be called possible, even if neither period had room for it. A violation with such an admission may start or end with that admission's time, and not at a reset. In an excerpt, a quota that came into force earlier may already be spent until the first reset at or after the excerpt's start.

## Limits that start and end
A limit's `in_force` is a `Span`, with both ends included. `Span.since(t)` and `Span.through(t)` leave one end open, and a limit with no span is always in force. Limits may overlap in time, or leave gaps. Here a customer changes plan at noon:

```stet
import time
import ops/rateaudit { Decision, Limit, Outcome, Rule, Span }

fn at(clock: Str) -> Moment { time.parse("2027-01-08T{clock}Z") else panic("not a time") }

fn logged(clock: Str, outcome: Outcome, weight: Size) -> Decision {
  Decision { keys: ["acme"], time: Span.exactly(at(clock)), outcome, weight }
}

fn main() {
  log = [
    logged("11:59:50", :admitted, 100),
    logged("11:59:55", :refused, 1),  // The old plan was full.
    logged("12:00:00", :admitted, 600),
    logged("12:00:10", :refused, 1),  // The new one wasn't.
  ]

  noon = at("12:00:00")
  basic = Rule.per_window(100, 1m)
  plus = Rule.per_window(1000, 1m)
  limits = [
    Limit { name: "basic", scope: :key("acme"), rule: basic, in_force: Span.through(noon - 1us) },
    Limit { name: "plus", scope: :key("acme"), rule: plus, in_force: Span.since(noon) },
  ]

  report = rateaudit.audit(log, limits, :complete)
  for finding in report.findings {
    Console.print("{finding.limit.name} obeyed {finding.tightest}")
  }

  Console.print("needless: {report.needless_refusals}")
}
```
```text
basic obeyed 100 in any 60s
plus obeyed 600 in any 60s
needless: [3]
```

- **A limit starts with its whole allowance, and takes over nothing from an earlier one.** If your limiter carries its count across a change of plan, its refusals just after the change may be called needless.
- A limit only counts the admissions made while it's in force, and only justifies the refusals made then. A decision made while no limit on its keys is in force is in `unlimited`, and if it's a refusal, it's needless.
- A quota keeps its resets, and its span doesn't cut short the periods that its violations give. It allows its whole weight in a period, even if it's only in force for part of it.
- In an excerpt, a limit that comes into force at or after the excerpt's start has its whole allowance then. One that came into force earlier may already be spent.
- A time that straddles a limit's start or end could have fallen on either side. Such an admission can make a possible violation, raise the tightest rule or justify a refusal, but it's never part of a definite violation or a `certain` burst. Such a refusal is justified if the limit could have been full while in force.

## What you get
| Call | Its answer |
|-|-|
| `audit(log, limits, coverage)` | For each limit, its violations, each pool's worst burst, the tightest rule that was obeyed and the refusals that it could justify. Also the needless refusals, and the decisions that no limit covers |
| `heaviest_windows(log, scope, 1m)` | Each pool's heaviest minute, heaviest first |
| `burst_allowances(log, scope, rates)` | The burst that was needed at each sustained `Rate { weight, per }` |
| `statement_of_use(log, scope, resets)` | For each pool and period, the weight that surely fell in it and the most that could have. It lists the periods that hold the earliest or latest time of one of the pool's admissions, by the pool's name and then by time |

A **definite** violation holds wherever the times fall, and a **possible** one holds for some choice of them. Each lists the admissions of its worst burst, with their weight and what was allowed. Measurements are ranges for the same reason: a peak needed at least `certain.needed`, and at most `possible.needed`.

Each call fails with `TooHeavy` if one pool's weights add up to more than an Int holds. An audit only adds up those that the limit could count. A limit's own size never makes it fail, so `Int.max_value()` can stand for an unlimited plan. Auditing a million decisions against four limits each took 3 to 4 s and 400 MB. Against one quota it took 1 to 4 s, however many periods they spanned. A limit only costs time for the keys that start with its name, so each customer can have its own. Limits that take turns only look at the decisions of their own turns: on a million decisions from 200,000 keys, 730 half-day limits on each key took about twice as long as one with no span. The report copies each limit, so a `:group` of many thousands of keys adds to the cost of each turn.

Adding the package proves that it can't panic, and a project's first release proves the claims that this rests on. Together they took about a minute and a half.

## What's proved
These hold for windows, buckets and quotas, in every scope. A limit only counts the admissions made while it's in force, and has room for anything at other times.

**Violations**
- **Each one is true.** It lists admissions of its pool, none twice, that weigh more than its `allowed` and could have broken the limit. If it's definite, they broke it wherever their times fall.
- **No burst gets away.** If a pool could have broken its limit in some stretch of time, one of its violations overlaps that stretch.

**Refusals**
- **A needless refusal had room** under every limit on its keys, wherever the times fall, given that a bucket stops at empty. In an excerpt, that holds whatever was admitted outside the excerpt. Less is proved of a weight of 0 under a window or a quota: it had room so long as the limit wasn't already overdrawn when the excerpt began, and outside the excerpt it's only judged by what's in the log.
- **A limit excuses nothing outside its time.** It only justifies a refusal that could have come while it was in force.
- **A limit starts with its whole allowance.** It justifies no refusal until the refused weight, plus all that could have been admitted since the limit started, is more than its capacity. After that, it's only tested that nothing from before the start counts.
- **A reset wipes the slate.** A quota justifies no refusal until the refused weight, plus all that could have been admitted since the last reset that surely came by then, is more than the quota.
- **An overrun leaves no debt.** A bucket never justifies a weight of 0. Take any moment that surely came by the refusal. The bucket only justifies it if the refused weight, plus all that could have been admitted since that moment, is more than an empty bucket would have got back by the refusal's earliest time. That it justifies nothing that it had room for is only tested.
- **`unlimited` is right.** It has just the decisions that were surely made while no limit on their keys was in force.

In an excerpt, the rules on a start, a reset and an overrun are only proved where the excerpt covers all the time from that start, reset or moment through the refusal.

**Measurements**
- **The tightest rule is exact.** Every pool obeyed it wherever the times fall, and with any less capacity, some pool could have broken it. The same goes for each `at_most` from `burst_allowances`. A bucket with a burst below its `at_least` was surely broken.
- **Peaks bracket the truth.** Each pool that could have admitted anything under the limit has one peak, and the heaviest comes first. The capacity that the pool really needed is at least `certain.needed`. It's at most `possible.needed`, and could be just that.
- **A statement brackets the truth.** Each line is for one whole period, and gives exactly the weight that must have fallen in it and the weight that could have. No period that holds an admission's earliest or latest time is left out.

**Failures**
- **A call only fails if a pool's weights don't fit in an Int.**
- **Nothing panics,** if memory lasts and you meet each `require` and `where`, such as that a window is longer than 0 and a decision has a key.

The claims are on the four public calls, in rateaudit.stet, and no answer is checked at run time. core/meaning.stet defines their terms apart from the code: what it means to keep a limit, when the resets come, and which keys each pool has.

The proofs take the spans and rules that you pass as given. They share a few short helpers with the code, and might miss a mistake in one: `Span.all_time`, `Rule.capacity`, `Rule.with_capacity`, and the one that works out `allowed` and counts a quota's periods. They assume the claims of std and of its time zones, including an unproved one: that a sort only asks for the keys of its list's own items.

## What's only tested
The proofs would allow a report that called no refusal needless, called no violation definite, made each violation's period far too long, and gave 0 for each lower bound. These are compared with a model that tries every way that the times can fall, in logs of up to five decisions, under limits with and without spans:
- Every needless refusal is found in a whole log, and in an excerpt whose admissions all lie inside its span. `justifiable_refusals` is right.
- A statement is in order, and has no other lines.
- `certain.needed` and `at_least` are as high as any one admission, any one window, any one of a quota's periods or, for a bucket, any period shows them to be. A run of several windows or periods may show more than is reported.
- With exact times, all violations are definite, and each moment of overload is in one of their periods.

Other tests cover these:
- Where a violation's period starts and ends, in a few logs that are written by hand.
- In logs of up to about 150 admissions, violations are in order and share no admission, and they and the measurements agree with a plain limiter. What lies outside the definite ones has no admission that's too heavy, and none that must overfill one window or outrun a bucket.
- In such logs, each overfilled period of a quota is one definite violation that lists all its admissions, and a definite violation overlaps each overfilled run of periods and each admission that's too heavy.
- In such logs, a limit with a span has the definite violations that its sure admissions show by themselves.
- In such logs, a bucket justifies just the refusals that a plain one could have held too little for, and an excerpt calls no refusal of weight 1 or more needless that the whole log justifies.
- An excerpt of all time gives the same report as a complete log, and any excerpt fails just where a complete log would.
- Daily and monthly periods, and the count of them, agree with watching a zone's clocks around some of the oddest changes. The tests above that use a model have fixed resets.
- Giving one limit a span changes no other's finding, and a limit that's given none is in force at all times. A limit has the same finding alone as among many with spans.
- The log's order changes no verdict or measurement.
- A log from std's own limiters, or from a counter that's cleared at each reset, has no definite violation or needless refusal, and an excerpt of one has no needless refusal.
- The constructors of `Span`, `Rule` and `Resets`, their text, and that weights which don't fit do fail.
- test/large_log.stet, test/large_quotas.stet, test/turns_with_violations.stet and test/turns_on_many_keys.stet audit a million decisions. test/scaling.stet times 60,000 limits, and test/turns_in_every_scope.stet times limits that take turns, in every scope and for every rule. slow/importer.sh, which `stet test` doesn't run, adds the package to a new project and releases it. Run that after changing a proof.
