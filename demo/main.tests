import system { FakeLog, FakeStdout }

test "the new office has caught up by the time that the reviewer stops" {
  var stdout = FakeStdout.new()
  code = with Console = edit stdout, Log = FakeLog.new() { main() }
  expect code == 0
  expect stdout.out.contains("After 150 of 11999:\n")
  expect stdout.out.ends_with("  South/Exeter  25 reviewed, share 24.87\n")
}
