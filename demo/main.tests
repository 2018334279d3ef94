import system { FakeLog, FakeStdout }

test "each fault is explained, and the signal drops to stop though frames keep arriving" {
  var stdout = FakeStdout.new()
  code = with Console = edit stdout, Log = FakeLog.new() { main() }
  expect code == 0

  printed = stdout.out.utf8_lossy()
  signal_column = try printed.find_bytes("signal")
  expect printed.lines()[1..].map(line => line[signal_column..]).join("\n") == """
    go      delivered
    go      repeated: cycle 1 has already been delivered
    go      damaged, or from a route that isn't in the plan
    go      nothing arrived
    go      delivered
    go      out of order: cycle 4 was overtaken by a later one
    go      misrouted: it's from station 12
    go      misrouted: it's from station 11 to 2
    stop    stale: it was sealed in cycle 1
    stop    misrouted: it's from station 12
    go      delivered
    """
}
