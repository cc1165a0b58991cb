import system { FakeLog, FakeStdout }

test "the voltmeter finds each range, and ends within 0.02% on one that was 1.1% off" {
  var stdout = FakeStdout.new()
  code = with Console = edit stdout, Log = FakeLog.new() { main() }
  expect code == 0
  expect stdout.out.utf8_lossy().lines() == [
    "  0 ms  true  2.500 V  range 2  settling",
    "  3 ms  true  2.500 V  range 2  2.528 V",
    " 44 ms  true  2.500 V  range 1  settling",
    " 47 ms  true  2.500 V  range 1  2.470 V",
    " 54 ms  true  2.500 V  range 1  2.499 V",
    "100 ms  true  0.250 V  range 1  0.250 V",
    "141 ms  true  0.250 V  range 0  settling",
    "144 ms  true  0.250 V  range 0  0.250 V",
    "200 ms  true 24.000 V  range 0  clipped",
    "201 ms  true 24.000 V  range 1  settling",
    "204 ms  true 24.000 V  range 1  clipped",
    "205 ms  true 24.000 V  range 2  settling",
    "208 ms  true 24.000 V  range 2  23.996 V",
  ]
}
