// Runs a voltmeter on slow waves and drifts, without the smooth setting.

import autorange { Settings }
import ./fixtures { two_ranges }
import ./voltmeter { Meter, sine }

test "a slow sine wave isn't learned as a mismatch" {
  (settling, settings, middle, peak, period_ms) = each(
    (100ms, Settings { hold: 100ms }, 0.75, 0.25, 1200),
    (20ms, Settings { hold: 200ms, widen_at: 0.8 }, 3.75, 2.5, 1500),
    (2ms, Settings { hold: 200ms, widen_at: 0.8 }, 2.75, 1.75, 1000),
  )

  var meter = Meter.new(two_ranges(settling), settings)
  period = F64(period_ms) / 1000.0
  expect meter.furthest_apart(10 * period_ms, seconds => middle + sine(seconds, peak, period))
    <= 0.002
}

type SettlingMs = Int where 1 <= it <= 200
type Percent = Int where -100 <= it <= 100

// A signal around one switch. It's at 2.5 V or a little more in the middle of the finer run.
data Crossing { settling_ms: SettlingMs, is_narrowing: Bool, offset: u8 }

fn Crossing.gap_ms(self) -> Int { @settling_ms + 8 }

// The signal bends evenly, from one slope in the middle of the finer run to another in the middle
// of the wider. They're in volts for each second.
fn Crossing.meter(self, fine_slope: F64, wide_slope: F64, mismatch: F64 = 0.0) -> Meter {
  var meter = Meter.new(two_ranges(@settling_ms * 1ms), Settings { hold: 1h })
  meter.true_scales[1] *= 1.0 + mismatch
  order: [Size; 2] = if @is_narrowing { [1, 0] } else { [0, 1] }
  middles = order.map(place => (F64((place + 1) * @gap_ms()) - 4.5) / 1000.0)
  bend = (wide_slope - fine_slope) / (middles[1] - middles[0])
  for range in order {
    meter.switch_to(range)
    _ = meter.run_to_ms(meter.ms + @gap_ms() - 1, seconds => {
      time = seconds - middles[0]
      2.5 + F64(@offset) * 0.000_01 + (fine_slope + bend * time / 2.0) * time
    })
  }

  meter
}

// Rounding can tilt a run by 0.19 counts a reading, so slopes that are 0.45 V/s apart always show.
test "no bend that the runs show is learned as a mismatch" (
  crossing: Crossing,
  fine: Percent,
  wide: Percent,
) {
  fine_slope = F64(fine) / 1000.0
  change = F64(wide) / 150.0 + if wide < 0 { -0.45 } else { 0.45 }
  expect crossing.meter(fine_slope, fine_slope + change).apart() == 0.0
}

test "a mismatch is still learned across any even, slow drift" (
  crossing: Crossing,
  drift: Percent,
  is_high: Bool,
) {
  slope = F64(drift) / 1000.0
  meter = crossing.meter(slope, slope, mismatch: if is_high { 0.005 } else { -0.005 })

  // Rounding leaves half a count of each range, and its tilt of the finer run across the gap.
  expect meter.comparisons() == [1, 1]
  expect meter.apart() <= (6.0 + 0.19 * F64(crossing.gap_ms())) / 25_000.0
}

test "a mismatch that's larger than a bend between steady runs could explain is learned" {
  crossing = Crossing { settling_ms: 2, is_narrowing: each(true, false), offset: 0 }
  expect crossing.meter(0.0, each(-0.5, 0.5), mismatch: 0.02).apart() <= 0.0015
}
