import system { FakeLog, FakeStdout }

test "the demo prints its report" {
  var stdout = FakeStdout.new()
  code = with Console = edit stdout, Log = FakeLog.new() { main() }
  expect code == 0
  expect stdout.out.utf8_lossy() == """
    clock offset: -4000 ns
    channel 1: 2 pairs, min 0, p50 0, p90 120, p99 120, p99.9 120, max 120 ns
    channel 2: 1 pair, min 750, p50 750, p90 750, p99 750, p99.9 750, max 750 ns
    downstream missed 1 message on channel 1
    warning: downstream saw 1 key more than once
    warning: set aside 1 stray pair
    number 2, tapped at 10400 ns, never arrived

    """
}
