import system { FakeLog, FakeStdout }

test "each feature gets its answer, and only the search makes copies" {
  var stdout = FakeStdout.new()
  code = with Console = edit stdout, Log = FakeLog.new() { main() }
  expect code == 0

  // The search makes 1,965 choices, and each copies for 7 of its 8 resumptions.
  expect stdout.out.utf8_lossy().lines() == [
    "state: the sum to 1000 => 500500",
    "  captured 0, copied 0",
    "early exit: the product down from 100000 => 0",
    "  captured 1, copied 0",
    "search: queens on a board of 8 => 92",
    "  captured 15629, copied {1965 * 7}",
    "generator: Fibonacci numbers, the first 8 => [1, 1, 2, 3, 5, 8, 13, 21]",
    "  captured 9, copied 0",
  ]
}
