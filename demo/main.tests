import system { FakeLog, FakeStdout }

test "the box publishes at each level, and never Joe's comment" {
  var stdout = FakeStdout.new()
  code = with Console = edit stdout, Log = FakeLog.new() { main() }
  expect code == 0

  printed = stdout.out.utf8_lossy()
  expect printed.lines().filter(line => not line.starts_with("  ")) == [
    "Day 1, Search in Engineering in Acme:",
    "Day 5, Engineering in Acme:",
    "Day 7, Acme:",
    "For the operator: 0 held, 1 discarded",
  ]
  expect printed.lines().count(line => line.starts_with("  ")) == 10
  expect not printed.contains("leaving")
}
