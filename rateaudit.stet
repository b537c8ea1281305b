// Audits a rate limiter against the limits that were promised.

pub module
