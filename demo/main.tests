import system { FakeLog, FakeStdout }

test "the print run ends with 590 flyers" {
  var stdout = FakeStdout.new()
  code = with Console = edit stdout, Log = FakeLog.new() { main() }
  output = stdout.out.utf8_lossy()
  expect code == 0
  expect output.contains("resize to 500: too late")
  expect output.ends_with("done 590, remaining 0, at most 590 in all\n")
}
