import system { FakeLog, FakeStdout }

test "the demo prints the standings and the price levels" {
  var stdout = FakeStdout.new()
  code = with Console = edit stdout, Log = FakeLog.new() { main() }
  expect code == 0
  expect stdout.out.utf8_lossy() == """
    Di goes from number 5 to number 2
    1. Bo 95
    2. Di 90
    3. Ed 88
    Cy is number 5 of 5
    The nearest level at or below 1005 is 1000
    3 levels are at 1000 or more:
      10 shares at 1025
      45 shares at 1010
      25 shares at 1000
    65 of 120 shares are offered up to 1005
    An order for 100 takes its last 35 shares at 1010

    """
}
