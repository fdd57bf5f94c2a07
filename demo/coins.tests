import system { FakeLog, FakeStdout }

test "the first example prints what README.md says" {
  var stdout = FakeStdout.new()
  code = with Console = edit stdout, Log = FakeLog.new() { main() }
  expect code == 0 and stdout.out.utf8_lossy().lines() == ["4 heads", "3 copies"]
}
