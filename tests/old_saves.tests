// Resumes from files in the first format. They were written by the version that had that format, so
// never write them again.

import autorange { Selector, Settings }
import ./fixtures { three_ranges, two_ranges }
import ./voltmeter { Meter }

const stray_file: [u8] = embed "golden/after_a_stray.bin"
const sweeps_file: [u8] = embed "golden/after_sweeps.bin"

// The wider range changes before the last cycle, whose comparison is ignored as a stray.
fn after_a_stray() -> Meter {
  var meter = Meter.new(two_ranges())
  for _ in 0..5 { _ = meter.cycle(2.5) }
  meter.true_scales[1] = 0.00101
  _ = meter.cycle(2.5)
  meter
}

// Its ranges are matched by lines, and not by steady runs.
fn after_sweeps() -> Meter {
  var meter = Meter.new(three_ranges(), Settings { hold: 10ms, widen_at: 0.8, is_smooth: true })
  meter.true_scales = [0.0001, 0.001012, 0.00989]
  _ = meter.run_to_ms(8000, seconds => 41.0 - 10.0 * (seconds - 4.0).abs())
  meter
}

test "a stray that's in an old file is confirmed by the next run" {
  var meter = Meter.new(two_ranges())
  meter.true_scales[1] = 0.00101
  meter.selector = Selector.resume(two_ranges(), meter.selector.settings, stray_file)
  expect meter.cycle(2.5).to_fixed(3) == "19.802"
  expect meter.measure(20.0, 10).to_fixed(3) == "19.901"
  expect meter.comparisons() == [2, 2]
}

test "an old file holds all that a meter learns from the same readings today" {
  (meter, file) = each((after_a_stray(), stray_file), (after_sweeps(), sweeps_file))
  expect not meter.comparisons().has(0)
  resumed = Selector.resume(meter.described, meter.selector.settings, file)
  expect resumed.save() == meter.selector.save()
}
