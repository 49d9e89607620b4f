import system { FakeLog, FakeStdout }

test "the demo shows the bias, its correction and the effect of a low limit" {
  var stdout = FakeStdout.new()
  code = with Console = edit stdout, Log = FakeLog.new() { main() }
  printed = stdout.out.utf8_lossy()
  expect code == 0
  expect printed.contains("plain average  0.483 ± 0.006\n  unbiased       0.706 ± 0.009")
  expect printed.contains("within 0.01 after about 176 steps")
  expect printed.contains("still biased   0.625 ± 0.007, since 808 pairs are unmet")
}
