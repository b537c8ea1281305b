# Notes

## Open questions
None.

## Rules that must always hold
1. A violation is called definite only if the limit was broken wherever the times fall within their uncertainty.
2. Each violation lists real admissions under that limit, none twice, whose weights add up to more than the limit allows.
3. A refusal is never called needless when any limit on it, whether its own, a shared one or a parent's, could have been full, wherever the times fall. In an excerpt, that includes being filled by traffic that it left out.
4. If the times could fall so that a pool broke its limit in some period, the report has a violation of that limit, by that pool, that overlaps the period.
5. The traffic obeyed each limit that is reported as the tightest, wherever the times fall, and no smaller allowance would be sure to do.
6. The order in which the decisions are passed changes no verdict.
7. Under a quota, weight that was surely admitted before a reset never justifies a refusal that surely came after it.
8. Wherever the times fall, each period's true use lies within the range that the statement gives.
9. A limit only counts the admissions that were made while it was in force, and only justifies refusals that could have been made then. One with no span is always in force.
10. Giving one limit a span never changes the finding for another.
11. An excerpt never calls a refusal of weight 1 or more needless if the whole log justifies it.
12. An excerpt of all time gives the same report as a complete log.
13. A limit's size never makes an audit fail, and an excerpt only fails where a complete log would.

Rules 1 to 6 and 9 to 13 hold for windows, buckets and quotas alike, in every scope.

## Other rules

### Keys, weights and times
- A decision counts once in a pool, however many of its keys lead there.
- Keys are compared byte for byte, and an empty part is a name like any other. So "a//b" is under "a" and not under "a/b", and `:each_under("")` puts "/api/a" in the pool named "".
- A parent may be written with its final slash. `:key("acme/")` then covers what's under acme, and not "acme" itself.
- A weight or a limit may be 0.
- `Span.truncated(t, 1s)` ends 1 µs before the next second. A span that starts at the very first Moment, or ends at the very last, is open at that end.
- Two admissions that are exactly a window apart are in different windows.
- A time that straddles a reset, or a limit's start or end, fell on just one side, and we don't know which.

### Violations
- A violation is definite when its admissions must share one window or one of a quota's periods, or outrun a bucket, or one of them is heavier than the whole limit, or they're found to be too heavy for all the windows or periods that cover them.
- The kinds are looked for in that order, and possible bursts last. An admission whose time lies inside a definite violation isn't counted toward a later kind, except that one heavy admission doesn't excuse the lighter ones around it.
- Bursts of one kind that run together are one violation, which gives their whole time and lists the worst of them. Where two are equally bad, which is listed may depend on the log's order.
- A pool's violations may overlap in time, as when a slow leak has a spike in it, but they never list the same admission.
- Violations are in order of their starts, and then of their pools' names.
- A quota's period that's overfilled by the admissions surely inside it is one definite violation, which lists them all, even if its neighbor is one too. A definite violation overlaps each admission that's heavier than the quota, and each run of periods whose sure admissions outweigh all their quotas together.
- A quota's violations give whole periods, even if it's only in force for part of one. The exception is where an admission straddles a reset. A possible violation then lasts until its period and its admissions' times have all ended, and a definite one for a heavy admission gives that admission's time.
- An admission that straddles a limit's start or end counts toward possible violations, `possible` peaks and the tightest rule, and can justify a refusal. It never counts toward a definite violation or a `certain` peak. Only the part of its time in which the limit was in force is looked at, and given in a violation's period.

### Refusals
- An admission that could have come at the very moment of a refusal counts as coming first. A refusal uses up no allowance.
- A limit justifies a refusal if it could have had too little room at some moment of the refusal's time while it was in force. For a quota, that goes by what could have been admitted from the last reset up to that moment.
- A refusal of weight 0 is only justified by a window or a quota that's overdrawn.
- With `:during(span)`, each limit's whole capacity is taken to be used just before and just after the span, if it's in force then. For a window or a quota, that's on top of any admissions that the log has there, so those can hide a needless refusal. A bucket is just empty. That only affects refusals.

### Measurements
- Peaks are in falling order of `possible.needed` and then of `certain.needed`, and ties go by the pool's name.
- Under a quota, a pool's peak is its fullest period, which it gives whole even if the limit is only in force for part of it.
- When times are vague, a peak's `certain` burst may cover several windows, or several of a quota's periods. Its `needed` is then the least that the fullest of them held.
- If a pool isn't sure to have admitted anything while the limit was in force, its peak's `certain` burst is empty, and has the span of its `possible` one.
- An admission of weight 0 gets its lines in a statement like any other.

### Resets
- A day starts when the zone's clocks first show it, even if they skip its midnight or later go back to the day before.
- A day that the clocks skip altogether has no period, and no quota. Such days are looked for in a zone's first 500 clock changes, which is enough for every real zone. A later one would add a quota to what a run across it is allowed.
- All the time before the first daily or monthly reset is one period, and the last period never ends.
- A quota's `rate()` is its weight in an average period.
- A quota's text gives its zone's name. An unnamed zone goes by its abbreviation if its clocks never change, and is otherwise "an unnamed zone".

### Speed
- Time and memory don't grow with the number of periods that a log, or one vague time, spans.
- Limits that take turns together cost at most a few times what one with no span does, in every scope and for every rule. That's on top of reading the limits themselves, and judging a vague time once for each turn that it overlaps.
