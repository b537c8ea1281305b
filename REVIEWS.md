# Reviews

## 2027-01-08, at bddfed7
One bug was found, and it's in speed. No answer was found that breaks a rule in SPEC.md.

### What was tried
- 30,000 random audits through the public calls, against a model written for this review. They had up to 44 decisions and three limits of every rule and scope, with and without spans and excerpts. They had odd keys ("", "a/", "a//x", "/p", "é/ü"), many ties, and times before 1970 and near both ends of time. The justified, needless and unlimited decisions and the tightest rules all agreed, and shuffling a log changed no verdict.
- On the short ones, every way that the times could fall. No definite violation was false. On those with exact times, each violation was definite and gave its worst burst, and no overload was missed.
- Daily resets, and monthly ones from the 1st, 29th and 31st, in 553 zones through 2023 and 2024. They agreed with Python's zoneinfo.
- README.md's three examples, which print what it shows, and the gaps that it and NOTES.md name.
- A million decisions, changing the number of keys, limits and rates, and the weights and vagueness.

### Bug: a year of day and night limits takes five minutes, where two seconds would do
**Input.** A million decisions of weight 1, at random through 365 days, each with `Span.around(t, 5ms)`. One in ten is a refusal. Each has one of 200,000 keys, `"ip/{rng.below(200_000)}"`. The coverage is `:complete`, and each address may have 100 a minute for half of each day, and 1,000 for the other half:

```stet
limits = List.filled_by(730, i => Limit {
  name: "",
  scope: :each_key,
  rule: Rule.per_window(if i % 2 == 0 { 100 } else { 1000 }, 1m),
  in_force: Span.truncated(start + i * 12h, 12h),
})
```

**The right answer** comes in a few seconds. The spans don't overlap, so nearly every decision is under just one limit, and there's no other way to state a limit that changes with the time of day. Cutting the same log into half days, and auditing each against its own limit, took 2.2 s in all.

**What it did.** One `audit` took 282 s, and 308 s on a second run, in an optimized build. README.md warns of about 50 ms for each limit on a million decisions, which would be 37 s. It was about 400 ms, and grows with the number of distinct keys, which README.md doesn't mention.

| Keys | Limits | One audit | Cut up by hand | One limit with no span |
|-|-|-|-|-|
| 200,000 | 730 (a year) | 282 s | 2.2 s | 1.4 s |
| 200,000 | 60 (a month) | 25 s | 2.7 s | 1.3 s |
| 1,000 | 730 (a year) | 62 s | 1.9 s | not timed |

### For the owner to decide
Each of these was seen. README.md or NOTES.md allows it, but it could hurt a user.
1. **An excerpt can call a justified refusal needless.** A bucket refills 1 a minute, with a burst of 3. A weight of 100 is admitted at 11:59:59, and there's a refusal at 12:10:00. The whole log justifies it by the bucket's debt. An excerpt from 12:00:00 calls it needless, with no warning, though rule 3 in NOTES.md has no such exception.
2. **So can a change of plan, if the limiter carries its count.** A limit of 100 a minute drops to 50 at noon. With 100 admitted at 11:59:59, a refusal at 12:00:01 is needless. The ticket asks for this, but there's no way to state the other kind of limiter.
3. **Some sure violations are only called possible,** so a user who alerts on definite ones misses them:
   - A quota is 10,000 a day. 9,000 are admitted on each of two days, and one admission of 2,000 straddles the midnight between them. Neither day had room. README.md said that this makes a definite violation, and this review corrects it.
   - A limit of 100 a minute rises to 1,000 at noon, and one admission of 5,000 comes within 5 ms of noon. It's possible under each limit, and each `certain.needed` is 0. This is the open question in NOTES.md.
   - Under 100 a second, 150 admissions come from 1 s to 2 s, and 90 from 0.01 s to 2 s. That's 240 in two windows, but the audit's `certain.needed` is 75.
4. **A quota's violations don't always give whole periods,** though the ticket and one line of NOTES.md say that they do. Under 10,000 a day, 9,000 at noon and 2,000 within a second of the next midnight give a period that ends at 00:00:01. One of 20,000 at that time gives just its two seconds. Another line of NOTES.md describes this, and README.md now does.
5. **One vague time joins separate incidents.** Under 100 a minute, 100 are admitted at each of 01:00, 09:00 and 20:00, and 1 at some time that day. There's one possible violation, from 01:00 to midnight, which only lists the first burst.
6. **An "unlimited" plan can fail a whole audit.** `Rule.per_window(Int.max_value(), 1m)` is in force from noon. An excerpt of that day, with one admission and one refusal in the afternoon, fails with `TooHeavy`. It passes if the limit ends with the excerpt.
7. **Admissions from just before an excerpt count twice, and can hide a needless refusal.** With the bucket in 1, a weight of 3 at 11:59:59 leaves a refusal at 12:03:20 needless in a whole log. The same log, as an excerpt from 12:00:00, justifies it.
8. **`:each_under("")` puts all keys that start with a slash in one pool.** Under 1 a minute, one admission each for "/api/a" and "/web/b" makes a definite violation.
