import system { FakeLog, FakeStdout }

test "everyone ends up with two shifts, on different days" {
  var stdout = FakeStdout.new()
  code = with Console = edit stdout, Log = FakeLog.new() { main() }
  expect code == 0
  expect stdout.out.utf8_lossy().lines() == [
    "Monday early: Ann -> Bo",
    "Monday late: Ann -> Cy",
    "Tuesday early: Ann -> Cy",
    "Wednesday early: Ann -> Bo",
  ]
}
