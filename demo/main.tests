import system { FakeLog, FakeStdout }

test "the sound only has a long wait on the chip that can't suspend" {
  var stdout = FakeStdout.new()
  code = with Console = edit stdout, Log = FakeLog.new() { main() }
  output = stdout.out.utf8_lossy()
  waits = output.lines().filter_map(line => line.strip_prefix("    the sound's longest wait was "))
  expect code == 0 and waits == ["0.7 ms", "0.5 ms", "249.7 ms"]
}
