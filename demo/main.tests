import system { FakeLog, FakeStdout }

test "the demo prints only true digits, and names its trouble" {
  var stdout = FakeStdout.new()
  code = with Console = edit stdout, Log = FakeLog.new() { main() }
  expect code == 0

  output = stdout.out.utf8_lossy()
  expect output.lines().filter_map(line => line.strip_prefix("  doubt  ")) == [
    "10000.000000",
    "0.000001000 (severe cancellation in numerator)",
    "0.00000100000000000100",
    "noise (severe cancellation in rise; division by noise in inverse)",
    "unstable (unstable comparison in budget)",
  ]
}
