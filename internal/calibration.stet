// What has been learned about one range, which always stays within that range's tolerances.

import ./ranges { Range }

// The best estimate of a range's scale and zero, and how many comparisons have gone into it.
pub data Calibration { scale: F64, zero: F64, comparisons: Size = 0 }

pub fn Calibration.value(self, raw: F64) -> F64 { (raw - @zero) * @scale }

pub fn Calibration.raw(self, value: F64) -> F64 { value / @scale + @zero }

// The learned scale, as a multiple of the described one.
internal fn Calibration.gain(self, range: Range) -> F64 { @scale / range.scale }

internal fn Calibration.is_as_described(self, range: Range) -> Bool {
  @scale == range.scale and @zero == range.zero
}

// The errors are in tolerances. The clamps take off what rounding has left over the limits.
internal fn Calibration.set_errors(edit self, scale_error: F64, zero_error: F64, range: Range) {
  claim is_within_tolerance(self, range) and @comparisons == old @comparisons

  scale_leeway = range.scale * range.scale_tolerance
  scale = range.scale + scale_error * scale_leeway
  zero = range.zero + zero_error * range.zero_tolerance
  if scale.is_nan() or zero.is_nan() { panic("every variance is positive and finite") }
  @scale = scale.clamp(range.scale - scale_leeway, range.scale + scale_leeway)
  @zero = zero.clamp(range.zero - range.zero_tolerance, range.zero + range.zero_tolerance)
}

internal fn Calibration.is_allowed_by(self, range: Range) -> Bool {
  scale_leeway = range.scale * range.scale_tolerance
  range.scale - scale_leeway <= @scale <= range.scale + scale_leeway
    and range.zero - range.zero_tolerance <= @zero <= range.zero + range.zero_tolerance
}

pub spec fn is_within_tolerance(calibration: Calibration, range: Range) -> Bool {
  // A tolerance of 0 means that it never moves.
  claim if result and range.scale_tolerance == 0.0 { calibration.scale == range.scale }
  claim if result and range.zero_tolerance == 0.0 { calibration.zero == range.zero }

  scale_leeway = range.scale * range.scale_tolerance
  range.scale - scale_leeway <= calibration.scale <= range.scale + scale_leeway
    and range.zero - range.zero_tolerance <= calibration.zero <= range.zero + range.zero_tolerance
}
