import ./logs { admitted_at, refused_at, until }

test "a statement is in order of pool and then of time, and leaves out refusals" {
  log = [
    admitted_at("10:07:00", key: "zen"),
    admitted_at("10:05:00", weight: 0, key: "acme/bob"),
    refused_at("10:03:00", key: "acme/ann"),
    admitted_at("10:00:59", "10:02:00", weight: 4, key: "acme/ann"),
    admitted_at("10:00:00", weight: 2, key: "acme/bob"),
  ]

  lines = statement_of_use(log, :each_under(""), Resets.fixed(1m))
  expect lines.map(line => (line.pool, line.period, line.at_least, line.at_most)) == [
    ("acme", until("10:00:00", "10:01:00"), 2, 6),
    ("acme", until("10:02:00", "10:03:00"), 0, 4),
    ("acme", until("10:05:00", "10:06:00"), 0, 0),
    ("zen", until("10:07:00", "10:08:00"), 1, 1),
  ]
}
