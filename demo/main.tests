import system { FakeLog, FakeStdout }

test "the matrix rides out one busy round, and goes dense for a run of them" {
  var stdout = FakeStdout.new()
  code = with Console = edit stdout, Log = FakeLog.new() { main() }
  expect code == 0
  expect stdout.out.utf8_lossy().trim_end() == """
     2% full: packed for 2
     5% full: packed for 5
              convert packed to sparse for 10
    15% full: sparse for 40
    45% full: sparse for 100
    12% full: sparse for 34
    15% full: sparse for 40
    50% full: sparse for 110
              convert sparse to dense for 60
    70% full: dense for 50
    90% full: dense for 50
    80% full: dense for 50
    30% full: dense for 50
     4% full: dense for 50
     2% full: dense for 50
              convert dense to sparse for 40
              convert sparse to packed for 15
     1% full: packed for 1
     1% full: packed for 1
    Spent 758, with 3 switches.
    A planner who knew every round would have spent 580.
    """
}
