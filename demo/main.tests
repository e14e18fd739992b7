import system { FakeLog, FakeStdout }

test "the demo finds a tie and mends it" {
  var stdout = FakeStdout.new()
  code = with Console = edit stdout, Log = FakeLog.new() { main() }
  expect code == 0
  expect stdout.out.utf8_lossy().lines() == [
    "notes.txt: text editor, by *.txt",
    "test_dates.txt: fixture viewer, by test_*.txt",
    "test_dates.c: a tie between test_* and *.[ch]",
    "logo.png: no handler",
    "test_* and *.[ch] both claim test_.c",
    "test_dates.c: C editor, by *.[ch]",
    "No name can tie now.",
  ]
}
