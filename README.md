# rateaudit
Judges a rate limiter's recorded admissions and refusals against the limits that were promised.
