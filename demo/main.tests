import system { FakeLog, FakeStdout }

test "the tour prints what it should, whatever the seed" {
  var stdout = FakeStdout.new()
  code = with Console = edit stdout, Log = FakeLog.new() { main() }
  expect code == 0
  expect stdout.out.utf8_lossy().lines() == [
    "two pieces join to the whole: true",
    "positions 0 and 26 agree for 11 bytes",
    "'it was the ' is at 0 and again at 26",
    "'st of times, it was the ' is at 13 and again at 40",
    "the longest repeat has 24 bytes",
    "found 'times' at 19",
    "found 'times' at 46",
    "found 'wisdom' at 71",
    "found 'is' at 72",
  ]
}
