import system { FakeLog, FakeStdout }

test "the demo describes the ride" {
  var stdout = FakeStdout.new()
  code = with Console = edit stdout, Log = FakeLog.new() { main() }
  expect code == 0
  expect stdout.out.utf8_lossy() == """
    Steepest climb of at least 2 miles: 6.9% from mile 7.0 to mile 9.3
    Steepest descent: -5.4% from mile 4.1 to mile 6.4
    Steepest climb with no junction: 6.4% from mile 1.3 to mile 3.6
    The two best separate climbs:
      6.9% from mile 7.0 to mile 9.3
      6.4% from mile 1.3 to mile 3.6
    The best climb of at least:
      1 mile: 7.2% from mile 1.3 to mile 2.7
      3 miles: 5.3% from mile 7.0 to mile 10.6
      5 miles: 3.6% from mile 5.5 to mile 10.6
      10 miles: 2.5% from mile 0.0 to mile 10.6
      20 miles: none

    """
}
