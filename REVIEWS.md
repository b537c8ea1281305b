# Reviews

## 2027-01-08, at bddfed7
One bug was found, and it's in speed. No answer was found that breaks a rule in SPEC.md.

### What was tried
- 30,000 random audits through the public calls, against a model written for this review. They had up to 44 decisions and three limits of every rule and scope, with and without spans and excerpts. They had odd keys ("", "a/", "a//x", "/p", "é/ü"), many ties, and times before 1970 and near both ends of time. The justified, needless and unlimited decisions and the tightest rules all agreed, and shuffling a log changed no verdict.
- On the short ones, every way that the times could fall. No definite violation was false. On those with exact times, each violation was definite and gave its worst burst, and no overload was missed.
- Daily resets, and monthly ones from the 1st, 29th and 31st, in 553 zones through 2023 and 2024. They agreed with Python's zoneinfo.
- README.md's three examples, which print what it shows, and the gaps that it and NOTES.md name.
- A million decisions, changing the number of keys, limits and rates, and the weights and vagueness.

### Bug: a year of day and night limits takes five minutes, where two seconds would do
**Input.** A million decisions of weight 1, at random through 365 days, each with `Span.around(t, 5ms)`. One in ten is a refusal. Each has one of 200,000 keys, `"ip/{rng.below(200_000)}"`. The coverage is `:complete`, and each address may have 100 a minute for half of each day, and 1,000 for the other half:

```stet
limits = List.filled_by(730, i => Limit {
  name: "",
  scope: :each_key,
  rule: Rule.per_window(if i % 2 == 0 { 100 } else { 1000 }, 1m),
  in_force: Span.truncated(start + i * 12h, 12h),
})
```

**The right answer** comes in a few seconds. The spans don't overlap, so nearly every decision is under just one limit, and there's no other way to state a limit that changes with the time of day. Cutting the same log into half days, and auditing each against its own limit, took 2.2 s in all.

**What it did.** One `audit` took 282 s, and 308 s on a second run, in an optimized build. README.md warns of about 50 ms for each limit on a million decisions, which would be 37 s. It was about 400 ms, and grows with the number of distinct keys, which README.md doesn't mention.

| Keys | Limits | One audit | Cut up by hand | One limit with no span |
|-|-|-|-|-|
| 200,000 | 730 (a year) | 282 s | 2.2 s | 1.4 s |
| 200,000 | 60 (a month) | 25 s | 2.7 s | 1.3 s |
| 1,000 | 730 (a year) | 62 s | 1.9 s | not timed |

### For the owner to decide
Each of these was seen. README.md or NOTES.md allows it, but it could hurt a user.
1. **An excerpt can call a justified refusal needless.** A bucket refills 1 a minute, with a burst of 3. A weight of 100 is admitted at 11:59:59, and there's a refusal at 12:10:00. The whole log justifies it by the bucket's debt. An excerpt from 12:00:00 calls it needless, with no warning, though rule 3 in NOTES.md has no such exception.
2. **So can a change of plan, if the limiter carries its count.** A limit of 100 a minute drops to 50 at noon. With 100 admitted at 11:59:59, a refusal at 12:00:01 is needless. The ticket asks for this, but there's no way to state the other kind of limiter.
3. **Some sure violations are only called possible,** so a user who alerts on definite ones misses them:
   - A quota is 10,000 a day. 9,000 are admitted on each of two days, and one admission of 2,000 straddles the midnight between them. Neither day had room. README.md said that this makes a definite violation, and this review corrects it.
   - A limit of 100 a minute rises to 1,000 at noon, and one admission of 5,000 comes within 5 ms of noon. It's possible under each limit, and each `certain.needed` is 0. This is the open question in NOTES.md.
   - Under 100 a second, 150 admissions come from 1 s to 2 s, and 90 from 0.01 s to 2 s. That's 240 in two windows, but the audit's `certain.needed` is 75.
4. **A quota's violations don't always give whole periods,** though the ticket and one line of NOTES.md say that they do. Under 10,000 a day, 9,000 at noon and 2,000 within a second of the next midnight give a period that ends at 00:00:01. One of 20,000 at that time gives just its two seconds. Another line of NOTES.md describes this, and README.md now does.
5. **One vague time joins separate incidents.** Under 100 a minute, 100 are admitted at each of 01:00, 09:00 and 20:00, and 1 at some time that day. There's one possible violation, from 01:00 to midnight, which only lists the first burst.
6. **An "unlimited" plan can fail a whole audit.** `Rule.per_window(Int.max_value(), 1m)` is in force from noon. An excerpt of that day, with one admission and one refusal in the afternoon, fails with `TooHeavy`. It passes if the limit ends with the excerpt.
7. **Admissions from just before an excerpt count twice, and can hide a needless refusal.** With the bucket in 1, a weight of 3 at 11:59:59 leaves a refusal at 12:03:20 needless in a whole log. The same log, as an excerpt from 12:00:00, justifies it.
8. **`:each_under("")` puts all keys that start with a slash in one pool.** Under 1 a minute, one admission each for "/api/a" and "/web/b" makes a definite violation.

## 2027-01-08, at d3b0190
A second review of the same code, which looked where the first didn't. One small bug was found. The speed bug above hasn't been fixed.

### What was tried
All of it went through the public calls, from a new project that added the package.
- 20,000 random logs of up to 25 decisions, against a model written for this review. They had daily and monthly quotas around clock changes and month ends in seven zones, beside windows and buckets, with spans, excerpts and times within 1 µs of a reset. The refusals, peaks and tightest rules agreed, and no two of a pool's violations shared an admission.
- `heaviest_windows`, `burst_allowances` and `statement_of_use` on the same logs. They agreed too.
- Open ends in an excerpt and in a decision's time, buckets that never refill, endless windows, and the text of odd spans, rules and zones.
- A million decisions, with quotas in six zones, five kinds of vague time, a group of 60,000 keys, and 720,000 limits on one customer each. No audit took over 6 s. `burst_allowances` at 100 rates took up to 22 s and 1.7 GB.

### Bug: an excerpt with an open end is still taken to leave out traffic at that end
**Input.** A free trial allows 100 requests in all. The log has everything from the beginning until noon, which is one admission and one refusal:

```stet
log = [
  Decision { keys: ["a"], time: Span.exactly(at("10:00:00")), outcome: :admitted },
  Decision { keys: ["a"], time: Span.exactly(at("11:00:00")), outcome: :refused },
]
trial = Limit { name: "", scope: :each_key, rule: Rule.token_bucket(0, 1s, burst: 100) }
report = rateaudit.audit(log, [trial], :during(Span.through(at("12:00:00"))))
```

**The right answer** is `needless_refusals == [1]`. The log has every admission through noon, so 99 were left at 11:00, and there's no earlier time at which they could have been spent. README.md says that every needless refusal is found "in an excerpt whose admissions all lie inside its span". NOTES.md calls a start at the very first Moment an open one, but this excerpt's start is open too.

**What it did.** `needless_refusals` is empty, and the trial justifies the refusal, with no warning. It's the same with `:during(Span.all_time())`, which leaves nothing out. The answer is right with `:complete`, or if the trial starts just 1 µs after the first Moment.

These go wrong in the same way:

| Rule | Log | Coverage | The right answer | What it did |
|-|-|-|-|-|
| `per_window(100, 1us * Int.max_value())` | As above | Through noon | Needless | Justified |
| `per_window(100, 1m)` | One refusal, at `Span.since` 11:00 | Since 09:00 | Needless | Justified |
| `per_window(1 << 62, 1m)` | As above | Through noon, since 09:00, or all time | Needless, since NOTES.md only allows a failure if the limit is in force on both sides of the excerpt | `TooHeavy` |

### For the owner to decide
Each of these was seen, and isn't in the list above. README.md or NOTES.md allows it, but it could hurt a user.
1. **One overrun of a bucket can hide days of later faults.** A bucket refills 1 a second, with a burst of 10, and a weight of 1,000,000 gets through on January 8. Refusals on the 10th and 15th are then justified by its debt, though a limiter that stops at empty had room. A weight of 50 on the 12th is listed in no violation: there's just one, from the 8th to the 15th, which lists the first admission. Without that admission, both refusals are needless and the 50 is a definite violation. Only NOTES.md says that a debt can justify refusals.
2. **A bucket that refills in steps is accused, and can't be stated.** One that gets 100 back on each minute rightly admits 100 at 12:00:59 and 100 at 12:01:00. `Rule.token_bucket(100, 1m, burst: 100)` calls that a definite violation. With 100 admitted at 12:00:00, it calls a refusal at 12:00:30 needless. NOTES.md says that the refill is continuous, and README.md doesn't.
3. **README.md's advice on nanoseconds can halve what's sure.** Under 100 a second, 200 admissions at one `Span.truncated(t, 1s)` are a definite violation. Make each span 1 µs longer, as it says to, and the violation is only possible, with a `certain.needed` of 100. They all still came in one second. A quota that resets each second does the same.
4. **A statement leaves out periods that could have had use.** A weight of 5 at some time from January 8 to 11 gives daily lines for the 8th and the 11th. The 9th and 10th have none, just like days with no use.
