import system { FakeLog, FakeStdout }

test "each message arrives intact" {
  var stdout = FakeStdout.new()
  code = with Console = edit stdout, Log = FakeLog.new() { main() }
  printed = stdout.out.utf8_lossy()
  expect code == 0
  expect printed.lines().filter_map(line => line.strip_prefix("    received ")) == [
    `"The tide turns at four, so bring the boats in"`,
    `"ping"`,
    `"Wind is from the west"`,
    `"0123456789abcdef0123456789abcdef"`,
  ]

  expect printed.ends_with("102 payload, 26 overhead, 0 unused\n")
}
