# rateaudit
If you promise a hundred requests a minute, this Stet package tells you whether your rate limiter kept that promise. You give it the limiter's log and the limits that you promised. It reports where too much was admitted, which refusals were needless, and the tightest limits that the traffic really obeyed.

The log's times may be uncertain. A violation is **definite** if it holds wherever the times fall, and **possible** if it holds for some choice of them. A refusal is **needless** if every limit on it surely had room.

## Run an audit
Add the package to a project with `stet add PATH/TO/THIS/FOLDER ops/rateaudit`, and run this program:

```stet
import ops/rateaudit { Decision, Limit, Outcome, Rule, Span }

// This log's clock is good to 5 ms.
fn logged(key: Str, ms: Int, outcome: Outcome) -> Decision {
  Decision { keys: [key], time: Span.around(Moment.from_ms(ms), 5ms), outcome, weight: 1 }
}

fn main() {
  log = [
    logged("acme/ann", 0, :admitted),
    logged("acme/ann", 400, :admitted),
    logged("acme/ann", 800, :admitted),
    logged("acme/bob", 900, :refused),  // His tenant was full.
    logged("zen/cy", 900, :refused),  // Nothing was.
  ]

  limits = [
    Limit { name: "user", scope: :each_key, rule: Rule.per_window(2, 1s) },
    Limit { name: "tenant", scope: :each_under(""), rule: Rule.token_bucket(1, 1m, burst: 3) },
  ]

  // For an excerpt of a longer log, pass :during(span) in place of :complete.
  report = rateaudit.audit(log, limits, :complete)
  for finding in report.findings {
    Console.print("{finding.limit.name} obeyed {finding.tightest}")
    for violation in finding.violations {
      Console.print("  {violation.certainty.name}: {violation.pool} {violation.burst.admissions}")
    }
  }

  Console.print("needless: {report.needless_refusals}")
}
```
It prints this, where the numbers in brackets are positions in the log:
```text
user obeyed 3 in any 1s
  definite: acme/ann [0, 1, 2]
tenant obeyed 1 per 60s with a burst of 3
needless: [4]
```
For a longer example, run `stet run demo/main.stet` in this folder.

## Read the report
The report has a finding for each limit, with these fields:

| Field | What it gives |
|-|-|
| `violations` | Each violation's pool and period, and the admissions of its worst burst, with their weight and what was allowed |
| `peaks` | Each pool's worst burst, which needed a capacity from `certain.needed` through `possible.needed` |
| `tightest` | The same rule, with the least capacity that every pool surely obeyed |
| `justifiable_refusals` | The refusals that this limit could justify |

The report also lists the `needless_refusals`. Its `unlimited` list has the decisions that were surely made while no limit on their keys was in force. A refusal among those is needless.

## Describe the log
A `Decision` has one or more keys, a time, an outcome and a whole-number weight. The log can be in any order.

A time is a `Span` of whole microseconds. Write `Span.exactly(t)`, `Span.around(t, 5ms)`, or `Span.truncated(t, 1s)` for a log that drops fractions of a second.

Pass `:complete` if the log goes back to when the limiter had its whole allowance. For an excerpt, pass `:during(span)`, and a refusal that traffic outside the span could justify isn't called needless. Either end of the span may be open, and nothing lies beyond an open end.

An excerpt needs every admission that could really have come in its span. So if you cut a log by its recorded times, narrow the span at each end by the clock's uncertainty.

## Describe the limits
A `Limit` has a rule and a scope, and may have a span in which it's in force.

### Rules
| Rule | What it allows |
|-|-|
| `Rule.per_window(100, 1m)` | At most 100 in any minute |
| `Rule.token_bucket(5, 1s, burst: 20)` | A bucket of 20 that starts full, and refills continuously at 5 a second |
| `Rule.quota(10_000, resets)` | At most 10,000 in each *period*, from one reset to just before the next, with nothing carried over |

| Resets | When they come |
|-|-|
| `Resets.fixed(1m)` | On each minute of the clock |
| `Resets.fixed(1h, moment)` | Every hour, before and after that moment |
| `Resets.daily(zone)` | At the start of each day in a zone from `tzdata.load`, following its clock changes |
| `Resets.monthly(31, zone)` | At the start of that day of each month, or of the last day of a shorter month |

When a refusal is judged, a bucket stops at empty, and owes nothing after an overrun. Violations and measurements still count all the weight that was admitted.

### Scopes
A scope sorts keys into *pools*, each of which gets the whole limit. A slash separates a key from its parent.

| Scope | Its pools |
|-|-|
| `:everyone` | One for all keys |
| `:each_key` | One for each distinct key |
| `:key("acme")` | One for acme and all that's under it |
| `:group(["acme", "zen/cy"])` | One for these keys and all that's under them |
| `:each_under("acme")` | One for each child of acme, with all that's under the child. `""` gives the top-level keys |

To limit by both user and address, give a decision `keys: ["user/ann", "ip/10.0.0.1"]`, and use `:each_under("user")` and `:each_under("ip")`.

Keys that start with a slash need "/" as their parent. `:each_under("/")` gives "/api" and "/web" a pool each, where `:each_under("")` puts them in one.

### Limits that start and end
A limit is always in force, unless you give it an `in_force` span, which includes both of its ends. For a change of plan at noon, give the old limit `Span.through(noon - 1us)` and the new one `Span.since(noon)`. Limits may overlap in time, or leave gaps.

A limit starts with its whole allowance, and only judges the decisions made while it's in force. A quota keeps its resets, and allows its whole weight in a period even if it's only in force for part of it.

## Measure traffic without a limit
| Call | Its answer |
|-|-|
| `heaviest_windows(log, scope, 1m)` | Each pool's heaviest minute, heaviest first |
| `burst_allowances(log, scope, rates)` | The burst that was needed at each sustained `Rate { weight, per }`, from `at_least` through `at_most` |
| `statement_of_use(log, scope, resets)` | The weight that surely fell in each period and the most that could have, by the pool's name and then by time |

## What it can't state or can't tell
Some limiters can't be stated exactly:
- **A window that opens at a customer's first request** has no rule.
- **A bucket that refills in steps** may get definite violations and needless refusals that it doesn't deserve. If it's filled right up on the clock, state it as a quota, such as `Rule.quota(100, Resets.fixed(1m))`.
- **A limiter that keeps a debt, or carries its count across a change of plan,** may have the refusals that follow called needless.
- **A limiter that counts nanoseconds** may be accused over 1 µs of a bucket's refill, unless you make each span 1 µs longer. But that can turn a definite violation into a possible one, as when a time that's truncated to a second no longer fits in a window of one second.
- **Daily and monthly resets** only come in the years 1 to 9998.

Some things don't show in the answers:
- **An unavoidable violation may only be called possible,** since deciding that is as hard as bin packing. That can happen when an admission straddles a reset or a change of plan, and neither side had room for it. It can also happen when vague times overfill several windows by less than one window's limit, and `heaviest_windows` may then show more than the audit does.
- **One very vague time joins separate possible violations** into one, which only lists the worst burst.
- **A bucket's violation can take in later ones,** since in busy traffic it lasts long after the overrun.
- **An excerpt can hide needless refusals near its start,** since a limit that came into force earlier may already be spent. For a quota, that lasts until the first reset at or after the start.
- **A statement leaves out the middle of a vague time.** It only lists the periods that hold the earliest or latest time of one of the pool's admissions, so a period with no line could still have had use.

## Failures
Each call fails with `TooHeavy` if one pool's weights add up to more than an Int holds. An audit only adds up those that the limit could count. A limit's own size never makes it fail, so `Int.max_value()` can stand for an unlimited plan.

## Costs
- Auditing a million decisions against four limits each took 3 to 4 s and 400 MB. Against one quota it took 1 to 4 s, however many periods they spanned.
- A limit only costs time for the keys that start with its name, so each customer can have its own.
- Limits that take turns only look at the decisions of their own turns. On a million decisions from 200,000 keys, 730 half-day limits took about twice as long as one with no span.
- The report copies each limit, so a `:group` of many thousands of keys adds to the cost of each turn.
- `burst_allowances` goes through the traffic once for each rate.
- `Resets.daily` can take 0.2 ms, so make one for each zone and share it. `==` on two with the same zone can take 15 ms, and a rule can't be the key of a Map or a Set, since it may hold a zone.
- Adding the package and making a project's first release took about a minute and a half, since they prove that it can't panic.

## What's proved
These hold for windows, buckets and quotas, in every scope. A limit only counts the admissions made while it's in force, and has room for anything at other times.

**Violations**
- **Each one is true.** It lists admissions of its pool, none twice, that weigh more than its `allowed` and could have broken the limit. If it's definite, they broke it wherever their times fall.
- **No burst gets away.** If a pool could have broken its limit in some stretch of time, one of its violations overlaps that stretch.

**Refusals**
- **A needless refusal had room** under every limit on its keys, wherever the times fall, given that a bucket stops at empty. In an excerpt, that holds whatever was admitted outside the excerpt. Less is proved of a weight of 0 under a window or a quota: it had room so long as the limit wasn't already overdrawn when the excerpt began, and outside the excerpt it's only judged by what's in the log.
- **A limit excuses nothing outside its time.** It only justifies a refusal that could have come while it was in force.
- **A limit starts with its whole allowance.** It justifies no refusal until the refused weight, plus all that could have been admitted since the limit started, is more than its capacity. After that, it's only tested that nothing from before the start counts.
- **A reset wipes the slate.** A quota justifies no refusal until the refused weight, plus all that could have been admitted since the last reset that surely came by then, is more than the quota.
- **An overrun leaves no debt.** A bucket never justifies a weight of 0. Take any moment that surely came by the refusal. The bucket only justifies it if the refused weight, plus all that could have been admitted since that moment, is more than an empty bucket would have got back by the refusal's earliest time. That it justifies nothing that it had room for is only tested.
- **`unlimited` is right.** It has just the decisions that were surely made while no limit on their keys was in force.

In an excerpt, the rules on a start, a reset and an overrun are only proved where the excerpt covers all the time from that start, reset or moment through the refusal.

**Measurements**
- **The tightest rule is exact.** Every pool obeyed it wherever the times fall, and with any less capacity, some pool could have broken it. The same goes for each `at_most` from `burst_allowances`. A bucket with a burst below its `at_least` was surely broken.
- **Peaks bracket the truth.** Each pool that could have admitted anything under the limit has one peak, and the heaviest comes first. The capacity that the pool really needed is at least `certain.needed`. It's at most `possible.needed`, and could be just that.
- **A statement brackets the truth.** Each line is for one whole period, and gives exactly the weight that must have fallen in it and the weight that could have. No period that holds an admission's earliest or latest time is left out.

**Failures**
- **A call only fails if a pool's weights don't fit in an Int.**
- **Nothing panics,** if memory lasts and you meet each `require` and `where`, such as that a window is longer than 0 and a decision has a key.

The claims are on the four public calls, in rateaudit.stet, and no answer is checked at run time. core/meaning.stet defines their terms apart from the code, and the lemmas are in core/proofs/.

The proofs take the spans and rules that you pass as given. They share a few short helpers with the code, and might miss a mistake in one: `Span.all_time`, `Rule.capacity`, `Rule.with_capacity`, and the one that works out `allowed` and counts a quota's periods. They assume the claims of std and of its time zones, including an unproved one: that a sort only asks for the keys of its list's own items.

## What's only tested
The proofs would allow a report that called no refusal needless, called no violation definite, made each violation's period far too long, and gave 0 for each lower bound. Tests guard against those.

Logs of up to five decisions are compared with a model that tries every way that their times can fall:
- Every needless refusal is found in a whole log, and in an excerpt whose admissions all lie inside its span. `justifiable_refusals` is right.
- A statement is in order, and has no other lines.
- `certain.needed` and `at_least` are as high as any one admission, window or period shows them to be. A run of several windows or of a quota's periods may show more than is reported.
- With exact times, all violations are definite, and each moment of overload is in one of their periods.

Logs of up to about 150 admissions are compared with a plain limiter:
- The violations, the measurements and a bucket's justified refusals agree with it. Violations are in order, and share no admission.
- What lies outside the definite violations has no admission that's too heavy, and none that must overfill one window or outrun a bucket.
- Each overfilled period of a quota is one definite violation that lists all its admissions. A definite violation overlaps each overfilled run of periods, and each admission that's too heavy.
- A limit with a span has the definite violations that its sure admissions show by themselves.
- An excerpt calls no refusal of weight 1 or more needless that the whole log justifies.

Those comparisons use fixed resets. Other tests check the rest:
- Daily and monthly periods, and the count of them, agree with watching a zone's clocks around some of the oddest changes.
- A violation's period starts and ends where it should, in a few logs that are written by hand.
- An excerpt of all time gives the same report as a complete log, and any excerpt fails just where a complete log would.
- The log's order changes no verdict or measurement, and no limit changes another's finding. A limit with no span is always in force.
- A log from std's own limiters, or from a counter that's cleared at each reset, has no definite violation or needless refusal. An excerpt of one has no needless refusal.
- The constructors of `Span`, `Rule` and `Resets` and their text are right, and weights that don't fit do fail.

The scripts in test/ check the speed, on up to a million decisions or 60,000 limits, and `stet test --scripts` runs them. After changing a proof, also run slow/importer.sh, which adds the package to a new project and releases it.
