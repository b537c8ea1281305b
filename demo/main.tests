import system { FakeLog, FakeStdout }

test "the demo blames the limiter for Ann and Di, but not for Bob" {
  var stdout = FakeStdout.new()
  code = with Console = edit stdout, Log = FakeLog.new() { main() }
  expect code == 0

  printed = stdout.out.utf8_lossy()
  expect printed.contains("definite violation by acme/ann: 200 where 100 were allowed")
  expect printed.contains("possible violation by zen/cy: 101 where 100 were allowed")
  expect printed.contains("needless refusal of zen/di")
  expect not printed.contains("acme/bob")
}
