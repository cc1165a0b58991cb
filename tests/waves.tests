// Runs a voltmeter on slow waves and drifts, without the smooth setting.

import autorange { Settings }
import ./voltmeter { Meter, sine, two_ranges }

test "a slow sine wave isn't learned as a mismatch" {
  (settling, settings, middle, peak, period_ms) = each(
    (100ms, Settings { hold: 100ms }, 0.75, 0.25, 1200),
    (20ms, Settings { hold: 200ms, widen_at: 0.8 }, 3.75, 2.5, 1500),
    (2ms, Settings { hold: 200ms, widen_at: 0.8 }, 2.75, 1.75, 1000),
  )

  var meter = Meter.new(two_ranges(settling), settings)
  period = F64(period_ms) / 1000.0
  expect meter.furthest_apart(10 * period_ms, seconds => middle + sine(seconds, peak, period))
    <= 0.002
}
