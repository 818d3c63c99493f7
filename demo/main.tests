import system { FakeLog, FakeStdout }

test "the demo tunes, retunes and refuses" {
  var stdout = FakeStdout.new()
  code = with Console = edit stdout, Log = FakeLog.new() { main() }
  printed = stdout.out.utf8_lossy()
  expect code == 0

  // Each request reaches four replicas, and together they can serve 19,500 / 1.2 a second.
  expect printed.contains("All up: up to 4062.5 requests")
  expect printed.contains("east1 down, retuned: up to 3437.5 requests")
  expect printed.contains("Reading from any four is refused: read group [")
}
