// The lists of ranges that many tests use, and helpers for giving a selector raw readings.

import autorange { Range, Selector }

// By default they're the ranges of a signed 16-bit converter.
pub fn ranges_of(
  scales: [F64],
  settling: Duration = 2ms,
  low_limit: Int = -32_768,
  high_limit: Int = 32_767,
) -> List<Range> {
  scales.map(scale => Range { scale, low_limit, high_limit, settling })
}

// These reach about 3.3 V and 33 V, and the third 330 V.
pub fn two_ranges(settling: Duration = 2ms) -> List<Range> { ranges_of([0.0001, 0.001], settling) }
pub fn three_ranges() -> List<Range> { ranges_of([0.0001, 0.001, 0.01]) }

// The ranges of a light sensor that reads above its low limit in the dark.
pub fn dark_offset(scales: [F64] = [1.0, 25.0, 400.0, 10_000.0], zero: F64 = 16.0) -> List<Range> {
  ranges_of(scales, low_limit: 0, high_limit: 65_535).map(range => Range { ..range, zero })
}

// Passes in the same reading once a millisecond, from one time up to and including another.
pub fn hold_at(edit selector: Selector, raw: Int, from_ms: Int, to_ms: Int) {
  for ms in from_ms..=to_ms { _ = selector.read(raw, ms * 1ms) }
}

pub fn comparisons_of(selector: Selector) -> List<Size> {
  selector.calibrations().map(calibration => calibration.comparisons)
}
