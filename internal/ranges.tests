const usual = FitSettings { headroom: 0.1 }
const no_headroom = FitSettings { headroom: 0.0 }

fn two_sided(scale: Scale) -> Range {
  Range { scale, low_limit: -1000, high_limit: 1000, settling: 0s }
}

test "a reading at or beyond a limit is clipped" {
  expect two_sided(1.0).clips(each(Int.min_value(), -1001, -1000, 1000, 1001, Int.max_value()))
  expect not two_sided(1.0).clips(each(-999, 0, 999))
}

test "a value is measured from the range's zero" {
  range = Range { scale: 0.5, zero: 2048.0, low_limit: 0, high_limit: 4095, settling: 0s }
  expect range.described_value(2058.0) == 5.0 and range.described_value(2038.0) == -5.0
}

test "a narrower range has room only if the headroom and both ranges' tolerances fit" {
  // A reading of 84 could be a signal of 87 * 10 * 1.02 = 887, and with headroom that's 976. The
  // narrow range is only sure to reach 997 * 0.98 = 977.
  sign = each(1, -1)
  expect two_sided(1.0).has_room_for(sign * 84, two_sided(10.0), usual)
  expect not two_sided(1.0).has_room_for(sign * 85, two_sided(10.0), usual)
}

test "a negative peak isn't overlooked when two ranges are almost the same" {
  expect not two_sided(1.0).has_room_for(each(-1000, -999), two_sided(1.001), no_headroom)
}

// The hardware is as far from its description as it's allowed to be, and rounds either way.
fn worst_readings(range: Range, signal: F64) -> List<Int> {
  var readings = List<Int>()
  for scale_error in [-range.scale_tolerance, range.scale_tolerance] {
    for zero_error in [-range.zero_tolerance, range.zero_tolerance] {
      counts = signal / (range.scale * (1.0 + scale_error)) + range.zero + zero_error
      for rounded in [counts.floor(), counts.ceil()] {
        readings.push(rounded.to_int_clamped(range.low_limit, range.high_limit))
      }
    }
  }

  readings
}

test "hardware that's within its tolerances never clips where there was said to be room" {
  zero = each(0.0, 300.0, -300.5)
  scale_tolerance = each(0.0, 0.02, 0.3)
  narrow = Range { ..two_sided(1.0), zero, scale_tolerance }
  wide = Range { ..narrow, scale: each(1.01, 2.0, 10.0), zero_tolerance: each(0.0, 5.5) }
  for halves in -4000..=4000 {
    signal = F64(halves) / 2.0
    if worst_readings(wide, signal).any(raw => narrow.has_room_for(raw, wide, no_headroom)) {
      expect not worst_readings(narrow, signal).any(raw => narrow.clips(raw))
    }
  }
}
