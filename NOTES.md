# Notes

## Open questions
None.

## Rules that must always hold
1. A violation is called definite only if the limit was broken wherever the times fall within their uncertainty.
2. Each violation lists real admissions under that limit, none twice, whose weights add up to more than the limit allows.
3. A refusal is never called needless when any limit on it, whether its own, a shared one or a parent's, could have been full, wherever the times fall. In an excerpt, that includes being filled by traffic that it left out.
4. If the times could fall so that a pool broke its limit in some period, the report has a violation of that limit, by that pool, that overlaps the period.
5. The traffic obeyed each limit that is reported as the tightest, wherever the times fall, and no smaller allowance would be sure to do.
6. The order in which the decisions are passed changes no verdict.
7. Under a quota, weight that was surely admitted before a reset never justifies a refusal that surely came after it.
8. Wherever the times fall, each period's true use lies within the range that the statement gives.
9. A limit only counts the admissions that were made while it was in force, and only justifies refusals that could have been made then.
10. A limit with no span is always in force.
11. Giving one limit a span never changes the finding for another.
12. An excerpt never calls a refusal of weight 1 or more needless if the whole log justifies it.
13. An excerpt of all time gives the same report as a complete log.
14. A limit's size never makes an audit fail, and an excerpt only fails where a complete log would.

Rules 1 to 6 and 9 to 14 hold for windows, buckets and quotas alike, in every scope.

## Other rules
- Not every unavoidable violation is called definite, since deciding that for weighted admissions is as hard as bin packing. The search across several windows can also miss a period that's over by less than one window's limit. Under 100 a second, 150 admissions somewhere from 1 s to 2 s and 90 from 0.01 s to 2 s are only called possible, though `heaviest_windows` shows that some second held 120.
- Limiters are taken to count whole microseconds, so `Span.truncated(t, 1s)` ends 1 µs before the next second. One that counts nanoseconds can get a definite violation for up to 1 µs of a bucket's refill.
- A refusal that no limit applies to is needless. The report also lists it in `unlimited`, which has each decision that was surely made while no limit on its keys was in force.
- An empty part of a key is a name like any other. So `:each_under("")` puts "/api/a" and "/web/b" in one pool, named "".
- Two admissions that are exactly a window apart are in different windows.
- A bucket starts full.
- An admission that could have come at the very moment of a refusal counts as coming first. A refusal uses up no allowance.
- A decision counts once in a pool, however many of its keys lead there. Keys are compared byte for byte, so "a//b" is under "a" and not under "a/b".
- A parent may be written with its final slash. `:key("acme/")` then covers what's under acme, and not "acme" itself.
- A weight or a limit may be 0. A refusal of weight 0 is only justified by a window or a quota that's overdrawn.
- A violation is definite when its admissions must share one window or one of a quota's periods, or outrun a bucket, or one of them is heavier than the whole limit, or they're found to be too heavy for all the windows or periods that cover them.
- Bursts of one of those kinds that run together are one violation, which gives the whole period and lists the worst of them. So are possible bursts.
- The kinds are looked for in that order, and possible bursts last. An admission whose time lies inside a definite violation isn't counted toward a later kind, except that one heavy admission doesn't excuse the lighter ones around it. A pool's violations may overlap in time, as when a slow leak has a spike in it, but they never list the same admission.
- With `:during(span)`, each limit's whole capacity is taken to be used just before and just after the span, if it's in force then. For a window or a quota, that's on top of any admissions that the log has there. A bucket is just empty. That only affects refusals.
- Where two bursts are equally bad, which of them is listed may depend on the log's order.
- When times are vague, a peak's `certain` burst may cover several windows, or several of a quota's periods. Its `needed` is then the least that the fullest of them held.

### Quotas
- A quota admits at most its weight in each period, which runs from one reset to 1 µs before the next. Neither unused allowance nor debt carries over.
- Resets come every fixed length of time before and after a given moment, at the start of each day in a zone, or at the start of a given day of each month in a zone. A month without that day resets on its last day.
- A day starts when the zone's clocks first show it, even if they skip its midnight or later go back to the day before. A day that they skip altogether has no period, and no quota. Such days are looked for in a zone's first 500 clock changes, which is enough for every real zone. A later one would add a quota to what a run across it is allowed.
- Daily and monthly resets only come in the years 1 to 9998. All earlier time is one period, and the last period never ends.
- An admission whose time straddles a reset fell in just one period, and we don't know which.
- A period that's overfilled by the admissions surely inside it is one definite violation, even if its neighbor is one too. It gives the whole period, and lists all those admissions.
- A definite violation overlaps each admission that's heavier than the quota, and each run of periods whose sure admissions outweigh all their quotas together.
- A quota justifies a refusal if what could have been admitted since the last reset, up to that moment, leaves too little room. One that straddles a reset is justified if either side could justify it.
- In an excerpt, a quota that came into force earlier may already be spent until the first reset at or after the excerpt's start.
- A pool's peak is its fullest period, and the tightest rule is the smallest quota with the same resets that every pool surely kept.
- A possible violation starts at a reset, and lasts until that period and its admissions' times have ended. A definite one for a heavy admission that straddles a reset gives that admission's time.
- A quota's `rate()` is its weight in an average period. Its text gives the zone's name. An unnamed zone goes by its abbreviation if its clocks never change, and is otherwise "an unnamed zone".
- A statement lists only the periods that hold the earliest or latest time of one of a pool's admissions, even one of weight 0. It's ordered by the pool's name, and then by time.
- Time and memory don't grow with the number of periods that a log, or one vague time, spans.

### Limits that start and end
- A limit's span includes both of its ends, and either may be open. Limits may overlap in time, or leave gaps.
- A time that straddles a limit's start or end may have fallen on either side. So an admission that's too heavy for both the old plan and the new, and straddles the change, is a possible violation of each and a definite one of neither.
- A limit starts with its whole allowance, and takes over nothing from an earlier one. In an excerpt, that's known if it comes into force at or after the excerpt's start, or if that start is open. A start at the very first Moment is an open one, and so is an end at the very last.
- A quota keeps its resets, and allows its whole weight in a period even if it's only in force for part of it. Its violations and peaks still give whole periods.
- An admission whose time straddles the limit's start or end counts toward possible violations, `possible` peaks and the tightest rule, and can justify a refusal. It never counts toward a definite violation or a `certain` peak. Only the part of its time in which the limit was in force is looked at, and given in a violation's period.
- A pool has a peak if it could have admitted anything while the limit was in force. If it isn't sure to have, the peak's `certain` burst is empty, and has the span of its `possible` one.
- A refusal whose time straddles the start or end is justified if the limit could have been full at some moment of it while in force. No decision that straddles one is in `unlimited`.
- Weight that was surely admitted while a limit wasn't in force doesn't count toward `TooHeavy`.
- Limits that take turns together cost at most a few times what one with no span does, in every scope and for every rule. That's on top of reading the limits themselves, and judging a vague time once for each turn that it overlaps.
