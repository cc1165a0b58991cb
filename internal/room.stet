// Proves what `has_room_for` promises of real hardware, without using its formula: however the two
// ranges deviate within their tolerances, the signal can grow by the headroom and not reach a
// limit.

part of ranges

// How the hardware departs from its description for one reading. The counts are its error in zero
// together with its rounding, and the gain is its error in scale, so that 0.01 is 1%.
internal data Deviation { counts: F64, gain: F64 }

internal spec fn Range.allows(self, deviation: Deviation) -> Bool {
  deviation.counts.abs() <= @zero_tolerance + 1.0 and deviation.gain.abs() <= @scale_tolerance
}

internal spec fn Range.true_signal(self, raw: Count, deviation: Deviation) -> F64 {
  (F64(raw) - @zero + deviation.counts) * @scale * (1.0 + deviation.gain)
}

// This covers a 32-bit converter. Nearer to `max_count`, floats round by too much of a count.
internal spec fn Range.is_modest(self) -> Bool {
  F64(@low_limit).abs() <= 5e9
    and F64(@high_limit).abs() <= 5e9
    and @zero.abs() <= 5e9
    and @zero_tolerance <= 5e9
}

// What's allowed for the rounding of floats, which is a fiftieth of a count of each range.
internal spec fn float_slack(wide_scale: Scale, narrow_scale: Scale) -> F64 {
  0.02 * (wide_scale + narrow_scale)
}

internal proof fn room_is_real(
  narrow: Range,
  wide: Range,
  raw: Count,
  outlook: Outlook,
  on_narrow: Deviation,
  on_wide: Deviation,
  growth: F64,
) {
  require narrow.is_modest(), wide.is_modest(), raw >= wide.low_limit
  require narrow.allows(on_narrow), wide.allows(on_wide), growth.abs() <= outlook.headroom
  require narrow.has_room_for(raw, wide, outlook)

  spec grown = wide.true_signal(raw, on_wide) * (1.0 + growth)
  spec slack = float_slack(wide.scale, narrow.scale)

  claim grown < narrow.true_signal(narrow.high_limit, on_narrow) + slack

  // A signal under the bottom of a one-sided sensor isn't an overflow, and one that's never
  // negative isn't under a bottom that's at or under zero.
  claim if F64(wide.low_limit) < wide.zero - wide.zero_tolerance - 1.0
      and not (outlook.is_never_negative and F64(narrow.low_limit) <= narrow.zero) {
    grown > narrow.true_signal(narrow.low_limit, on_narrow) - slack
  }

  is_between_extremes(wide, raw, on_wide)
  is_between_extremes(narrow, narrow.high_limit, on_narrow)
  is_between_extremes(narrow, narrow.low_limit, on_narrow)
  stays_under(
    wide.true_signal(raw, on_wide),
    wide.greatest_signal(raw),
    narrow.true_signal(narrow.high_limit, on_narrow),
    narrow.least_signal(narrow.high_limit),
    outlook.headroom,
    growth,
    wide.scale,
    narrow.scale,
  )

  if not wide.is_one_sided() and not narrow.covers_bottom(outlook.is_never_negative) {
    stays_over(
      wide.true_signal(raw, on_wide),
      wide.least_signal(raw),
      narrow.true_signal(narrow.low_limit, on_narrow),
      narrow.greatest_signal(narrow.low_limit),
      outlook.headroom,
      growth,
      wide.scale,
      narrow.scale,
    )
  }
}

proof fn is_between_extremes(range: Range, raw: Count, deviation: Deviation) {
  require F64(raw).abs() <= 5e9, range.is_modest(), range.allows(deviation)

  claim range.true_signal(raw, deviation) <= range.greatest_signal(raw) + 1e-3 * range.scale
  claim range.true_signal(raw, deviation) >= range.least_signal(raw) - 1e-3 * range.scale
  claim range.true_signal(raw, deviation).abs() <= 5e10 * range.scale
  claim range.greatest_signal(raw).abs() <= 5e10 * range.scale
  claim range.least_signal(raw).abs() <= 5e10 * range.scale

  signal = (F64(raw) - range.zero + deviation.counts) * range.scale
  most = (F64(raw) - range.zero + (range.zero_tolerance + 1.0)) * range.scale
  least = (F64(raw) - range.zero - (range.zero_tolerance + 1.0)) * range.scale
  prove signal.abs() <= 2e10 * range.scale
  prove most.abs() <= 2e10 * range.scale
  prove least.abs() <= 2e10 * range.scale
  prove signal <= most + 1e-4 * range.scale
  prove signal >= least - 1e-4 * range.scale
  raised_covers(signal, most, range.scale_tolerance, deviation.gain, range.scale)
  lowered_covers(signal, least, range.scale_tolerance, deviation.gain, range.scale)
}

proof fn stays_under(
  signal: F64,
  greatest: F64,
  top: F64,
  least_top: F64,
  headroom: Fraction,
  growth: F64,
  wide: Scale,
  narrow: Scale,
) {
  require signal.abs() <= 5e10 * wide, greatest.abs() <= 5e10 * wide
  require top.abs() <= 5e10 * narrow, least_top.abs() <= 5e10 * narrow
  require signal <= greatest + 1e-3 * wide, top >= least_top - 1e-3 * narrow
  require growth.abs() <= headroom, raised(greatest, headroom) < least_top

  claim signal * (1.0 + growth) < top + float_slack(wide, narrow)

  raised_covers(signal, greatest, headroom, growth, 16.0 * wide)
}

proof fn stays_over(
  signal: F64,
  least: F64,
  bottom: F64,
  greatest_bottom: F64,
  headroom: Fraction,
  growth: F64,
  wide: Scale,
  narrow: Scale,
) {
  require signal.abs() <= 5e10 * wide, least.abs() <= 5e10 * wide
  require bottom.abs() <= 5e10 * narrow, greatest_bottom.abs() <= 5e10 * narrow
  require signal >= least - 1e-3 * wide, bottom <= greatest_bottom + 1e-3 * narrow
  require growth.abs() <= headroom, lowered(least, headroom) > greatest_bottom

  claim signal * (1.0 + growth) > bottom - float_slack(wide, narrow)

  lowered_covers(signal, least, headroom, growth, 16.0 * wide)
}

proof fn raised_covers(signal: F64, bound: F64, by: Fraction, gain: F64, unit: F64) {
  require 1e-30 <= unit <= 1e32, signal.abs() <= 1e11 * unit, bound.abs() <= 1e11 * unit
  require signal <= bound + 1e-4 * unit, gain.abs() <= by

  claim signal * (1.0 + gain) <= raised(bound, by) + 1e-3 * unit
}

proof fn lowered_covers(signal: F64, bound: F64, by: Fraction, gain: F64, unit: F64) {
  require 1e-30 <= unit <= 1e32, signal.abs() <= 1e11 * unit, bound.abs() <= 1e11 * unit
  require signal >= bound - 1e-4 * unit, gain.abs() <= by

  claim signal * (1.0 + gain) >= lowered(bound, by) - 1e-3 * unit
}
