# Notes

## Open questions
- **Which kinds of limit are promised?** The spec doesn't say. There are sliding windows and token buckets. "100 a minute" means any minute, so a limiter that resets on the clock's minute is reported when it lets 200 through across the reset. A quota for each calendar period can't be stated.
- **Must every unavoidable violation be called definite?** The spec says "only if". Deciding it exactly for weighted admissions is as hard as bin packing, so a few violations that no choice of times avoids are reported as possible. Some simpler ones are too, since the search across several windows can miss a period that's over by less than one window's limit. Under 100 a second, 150 admissions somewhere from 1 s to 2 s and 90 from 0.01 s to 2 s are only called possible, though `heaviest_windows` shows that some second held 120.
- **May a bucket be in debt when an excerpt begins?** Taken as no. So if a limiter admitted far more than its burst before the excerpt, a refusal that the whole log excuses can be called needless in the excerpt. Allowing for any debt would mean that no refusal under a bucket is ever needless in an excerpt.
- **Do limiters keep time more finely than a microsecond?** Taken as no, so `Span.truncated(t, 1s)` ends 1 µs before the next second. A correct limiter that counts nanoseconds can then get a definite violation, for up to 1 µs of a bucket's refill, which is 1,000 at a billion a second. Ending the span on the next second would cure that, but a log of whole seconds could then never show that its admissions shared a one-second window.
- **Can a huge limit stand for "unlimited"?** Not in an excerpt. There twice the limit's capacity is added to the total that has to fit in an Int, so a capacity of 2^62 or more fails with `TooHeavy` if the pool has a refusal. Such a limit has to be left out. The alternative is to count in wider numbers.
- **Is a refusal needless if no limit applies to it?** Taken as yes, since every applicable limit had room. The report also lists such decisions, as they usually mean a mistyped key or a missing limit.
- **What are the top-level keys when keys start with a slash?** An empty part is taken as a name like any other. So `:each_under("")` puts "/api/a" and "/web/b" in one pool, named "", and it takes `:each_under("/")` to give "/api" and "/web" one each.

## Rules that must always hold
1. A violation is called definite only if the limit was broken wherever the times fall within their uncertainty.
2. Each violation lists real admissions under that limit, none twice, whose weights add up to more than the limit allows.
3. A refusal is never called needless when any limit on it, whether its own, a shared one or a parent's, could have been full. In an excerpt, that includes being filled by traffic that it left out.
4. If the times could fall so that a pool broke its limit in some period, the report has a violation of that limit, by that pool, that overlaps the period.
5. The traffic obeyed each limit that is reported as the tightest, wherever the times fall, and no smaller allowance would be sure to do.
6. The order in which the decisions are passed changes no verdict.

## Other rules
- Two admissions that are exactly a window apart are in different windows.
- A bucket starts full, and refills continuously. Weight that it admits beyond its burst is a debt, which can justify refusals until it's paid off.
- An admission that could have come at the very moment of a refusal counts as coming first. A refusal uses up no allowance.
- A decision counts once in a pool, however many of its keys lead there. Keys are compared byte for byte, so "a//b" is under "a" and not under "a/b".
- A parent may be written with its final slash. `:key("acme/")` then covers what's under acme, and not "acme" itself.
- A weight or a limit may be 0. A refusal of weight 0 is only justified by a limit that's overdrawn.
- A violation is definite when its admissions must share one window or outrun a bucket, or one of them is heavier than the whole limit, or they're found to be too heavy for all the windows that cover them.
- Bursts of one of those kinds that run together are one violation, which gives the whole period and lists the worst of them. So are possible bursts.
- The kinds are looked for in that order, and possible bursts last. An admission whose time lies inside a definite violation isn't counted toward a later kind, except that one heavy admission doesn't excuse the lighter ones around it. A pool's violations may overlap in time, as when a slow leak has a spike in it, but they never list the same admission.
- With `:during(span)`, each limit's whole capacity is taken to be used just before and just after the span, on top of any admissions that the log has there. That only affects refusals.
- Where two bursts are equally bad, which of them is listed may depend on the log's order.
- When times are vague, a peak's `certain` burst may cover several windows. Its `needed` is then the least that the fullest of them held.
