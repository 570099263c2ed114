import system { FakeLog, FakeStdout }

test "the demo fills its minute, and the backlog is gone in two weeks" {
  var stdout = FakeStdout.new()
  code = with Console = edit stdout, Log = FakeLog.new() { main() }
  printed = stdout.out.utf8_lossy()
  expect code == 0
  expect printed.starts_with("A minute's session has 6 reviews, and should take 57s.\n")
  expect printed.ends_with("  day 14: remembers 290, reviews 10 of 10 due #\n")
}
