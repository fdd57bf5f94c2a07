import system { FakeLog, FakeStdin, FakeStdout }

test "the host prints a total for each line that it reads" {
  var stdout = FakeStdout.new()
  code = with Console = edit stdout, Log = FakeLog.new(), Stdin = FakeStdin.new("5\n7\n30\n") {
    main()
  }

  expect code == 0 and stdout.out.utf8_lossy().lines() == ["5", "12", "42", "42 in all"]
}
