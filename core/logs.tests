// Shorthands for logs that are written by hand. A test that works out its times gives them in
// milliseconds, and one that spells them out gives them as `utc` reads them.
import time
import tzdata
import zone { Zone }
import ./decisions { Decision }
import ./rules { Weight }
import ./spans { Span }

pub fn during(from: Int, to: Int) -> Span {
  Span { from: Moment.from_ms(from), to: Moment.from_ms(to) }
}

pub fn admitted(key: Str, ms: Int, uncertainty: Duration = 0s, weight: Weight = 1) -> Decision {
  time = Span.around(Moment.from_ms(ms), uncertainty)
  Decision { keys: [key], time, weight, outcome: :admitted }
}

pub fn refused(key: Str, ms: Int, uncertainty: Duration = 0s, weight: Weight = 1) -> Decision {
  Decision { ..admitted(key, ms, uncertainty, weight), outcome: :refused }
}

// Reads a time in UTC, such as "2027-03-14T08:00:00", or "10:00:59" for one on 2027-01-08.
pub fn utc(text: Str) -> Moment {
  full = if text.contains("T") { "{text}Z" } else { "2027-01-08T{text}Z" }
  time.parse(full) else panic("not a time")
}

pub fn between(from: Str, to: Str) -> Span { Span { from: utc(from), to: utc(to) } }

// From one time to just before another.
pub fn until(from: Str, next: Str) -> Span { Span { from: utc(from), to: utc(next) - 1us } }

pub fn zone_named(name: Str) -> Zone { tzdata.load(name) else panic("no such zone") }

// An admission at a time that `utc` reads, or else at some time from then through `latest`.
pub fn admitted_at(
  time: Str,
  latest: Str? = none,
  weight: Weight = 1,
  key: Str = "ann",
) -> Decision {
  Decision {
    keys: [key],
    time: Span { from: utc(time), to: utc(latest else time) },
    weight,
    outcome: :admitted,
  }
}

pub fn refused_at(
  time: Str,
  latest: Str? = none,
  weight: Weight = 1,
  key: Str = "ann",
) -> Decision {
  Decision { ..admitted_at(time, latest, weight, key), outcome: :refused }
}
