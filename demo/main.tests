import system { FakeLog, FakeStdout }

test "the breaker opens, fails a trial, recovers and ignores the straggler" {
  var stdout = FakeStdout.new()
  code = with Console = edit stdout, Log = FakeLog.new() { main() }
  expect code == 0
  expect stdout.out.utf8_lossy().trim() == """
    0s: paid, and the breaker is closed
    2s: declined, and the breaker is closed
    4s: unavailable, and the breaker is closed
    6s: unavailable, and the breaker is closed
    8s: unavailable, and the breaker is open
    10s: not sent, since the circuit breaker is open for another 3s
    12s: not sent, since the circuit breaker is open for another 1s
    14s: unavailable, and the breaker is open
    16s: not sent, since the circuit breaker is open for another 3s
    18s: not sent, since the circuit breaker is open for another 1s
    20s: paid, and the breaker is half_open
    22s: paid, and the breaker is closed
    24s: a failure from 0s is late, and the breaker is closed
    """
}
