# Notes

## Open questions
- **Which kinds of limit are promised?** The spec doesn't say. There are sliding windows and token buckets. "100 a minute" means any minute, so a limiter that resets on the clock's minute is reported when it lets 200 through across the reset. A quota for each calendar period can't be stated.
- **Must every unavoidable violation be called definite?** The spec says "only if". Deciding it exactly for weighted admissions is as hard as bin packing, so a few violations that no choice of times avoids are reported as possible.
- **Is a refusal needless if no limit applies to it?** Taken as yes, since every applicable limit had room. The report also lists such decisions, as they usually mean a mistyped key or a missing limit.

## Rules that must always hold
1. A violation is called definite only if the limit was broken wherever the times fall within their uncertainty.
2. Each violation lists real admissions under that limit, none twice, whose weights add up to more than the limit allows.
3. A refusal is never called needless when any limit on it, whether its own, a shared one or a parent's, could have been full.
4. If the times could fall so that a limit was broken, the report has a violation of that limit.
5. The traffic obeyed each limit that is reported as the tightest, wherever the times fall, and no smaller allowance would be sure to do.
6. The order in which the decisions are passed changes no verdict.
