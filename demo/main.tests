import system { FakeLog, FakeStdout }

test "the demo shows the tuning, the table, the travel times, the time spent and momentum" {
  var stdout = FakeStdout.new()
  code = with Console = edit stdout, Log = FakeLog.new() { main() }
  expect code == 0

  lines = stdout.out.utf8_lossy().lines().map(line => copy line)
  expect lines.has("untuned: stands still 50.0% of the time")
  expect lines.has("loops: stands still 6.3% of the time")
  expect lines.has("dock -> dock 1/4, hall 3/4")
  expect lines.has("dock        0.0   1.3  5.4       7.4   13.2     9.5")
  expect lines.has("lab          30.0%  29.9%")
  expect lines.has("momentum 0: turns back on 50.6% of steps, dock to store takes 13.2")
  expect lines.has("momentum 90: turns back on 36.5% of steps, dock to store takes 10.4")
  expect lines.has("from the dock: hall -> dock 3/160, lab 373/640, workshop 7/128, office 11/32")
  expect lines.has("sent from the store to the dock: workshop hall dock")
}
