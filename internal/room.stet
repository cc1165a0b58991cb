// Proves what `has_room` promises of real hardware, without using its formula: however the two
// ranges deviate within their tolerances, the signal can grow by the headroom and not reach a
// limit, or a mark that counts.

part of ranges

// How the hardware departs from its description for one reading. The counts are its error in zero
// together with its rounding, and the gain is its error in scale, so that 0.01 is 1%.
internal data Deviation { counts: F64, gain: F64 }

internal spec fn Range.allows(self, deviation: Deviation) -> Bool {
  deviation.counts.abs() <= @zero_tolerance + 1.0 and deviation.gain.abs() <= @scale_tolerance
}

internal spec fn Range.true_signal(self, raw: Position, deviation: Deviation) -> F64 {
  (raw - @zero + deviation.counts) * @scale * (1.0 + deviation.gain)
}

// This covers a 32-bit converter. Nearer to `max_count`, floats round by too much of a count.
internal spec fn Range.is_modest(self) -> Bool {
  F64(@low_limit).abs() <= 5e9
    and F64(@high_limit).abs() <= 5e9
    and @zero.abs() <= 5e9
    and @zero_tolerance <= 5e9
}

// What's allowed for the rounding of floats, which is a fiftieth of a count of each range.
internal spec fn float_slack(wide_scale: Scale, narrow_scale: Scale) -> F64 {
  0.02 * (wide_scale + narrow_scale)
}

internal proof fn room_is_real(
  ranges: [Range],
  target: Size,
  raw: Count,
  taken_on: Size,
  fit: FitSettings,
  on_narrow: Deviation,
  on_wide: Deviation,
  growth: F64,
) {
  require target < taken_on < ranges.size

  spec narrow = ranges[target]
  spec wide = ranges[taken_on]

  require narrow.is_modest(), wide.is_modest(), raw >= wide.low_limit
  require narrow.allows(on_narrow), wide.allows(on_wide), growth.abs() <= fit.headroom
  require has_room(ranges, target, raw, taken_on, fit)

  spec grown = wide.true_signal(F64(raw), on_wide) * (1.0 + growth)
  spec slack = float_slack(wide.scale, narrow.scale)
  spec is_only_top_judged = fit.is_never_negative and F64(narrow.low_limit) <= narrow.zero

  claim grown < narrow.true_signal(F64(narrow.high_limit), on_narrow) + slack

  // A signal under the bottom of a one-sided sensor isn't an overflow, and one that's never
  // negative isn't under a bottom that's at or under zero.
  claim if F64(wide.low_limit) < wide.zero - wide.zero_tolerance - 1.0 and not is_only_top_judged {
    grown > narrow.true_signal(F64(narrow.low_limit), on_narrow) - slack
  }

  // Nor does it reach a mark that would send it wider again.
  claim if fit.widen_at is some(share) {
    top = narrow.zero + share * (F64(narrow.high_limit) - narrow.zero)
    grown < narrow.true_signal(top, on_narrow) + slack
  }

  claim if fit.widen_at is some(share)
      and not is_only_top_judged
      and ranges[target + 1..].any(wider => wider.reaches_below(narrow)) {
    bottom = narrow.zero + share * (F64(narrow.low_limit) - narrow.zero)
    raw > wide.low_limit and grown > narrow.true_signal(bottom, on_narrow) - slack
  }

  headroom = fit.headroom
  is_really_inside(narrow, F64(narrow.high_limit), wide, raw, headroom, on_narrow, on_wide, growth)
  is_really_inside(narrow, F64(narrow.low_limit), wide, raw, headroom, on_narrow, on_wide, growth)
  if fit.widen_at is some(share) {
    (top, bottom) = (narrow.mark(narrow.high_limit, share), narrow.mark(narrow.low_limit, share))
    is_really_inside(narrow, top, wide, raw, headroom, on_narrow, on_wide, growth)
    is_really_inside(narrow, bottom, wide, raw, headroom, on_narrow, on_wide, growth)
  }
}

// The edge is one of the narrow range's limits or marks.
proof fn is_really_inside(
  narrow: Range,
  edge: Position,
  wide: Range,
  raw: Count,
  headroom: Fraction,
  on_narrow: Deviation,
  on_wide: Deviation,
  growth: F64,
) {
  require narrow.is_modest(), wide.is_modest(), edge.abs() <= 5.1e9, F64(raw).abs() <= 5e9
  require narrow.allows(on_narrow), wide.allows(on_wide), growth.abs() <= headroom

  spec signal = wide.true_signal(F64(raw), on_wide)
  spec at_edge = narrow.true_signal(edge, on_narrow)
  spec slack = float_slack(wide.scale, narrow.scale)

  claim if narrow.stays_under(edge, raw, wide, headroom) {
    signal * (1.0 + growth) < at_edge + slack
  }

  claim if narrow.stays_over(edge, raw, wide, headroom) {
    signal * (1.0 + growth) > at_edge - slack
  }

  is_between_extremes(wide, F64(raw), on_wide)
  is_between_extremes(narrow, edge, on_narrow)
  if narrow.stays_under(edge, raw, wide, headroom) {
    (greatest, least_top) = (wide.greatest_signal(F64(raw)), narrow.least_signal(edge))
    stays_under(signal, greatest, at_edge, least_top, headroom, growth, wide.scale, narrow.scale)
  }

  if narrow.stays_over(edge, raw, wide, headroom) {
    (least, greatest_bottom) = (wide.least_signal(F64(raw)), narrow.greatest_signal(edge))
    stays_over(signal, least, at_edge, greatest_bottom, headroom, growth, wide.scale, narrow.scale)
  }
}

proof fn is_between_extremes(range: Range, raw: Position, deviation: Deviation) {
  require raw.abs() <= 5.1e9, range.is_modest(), range.allows(deviation)

  claim range.true_signal(raw, deviation) <= range.greatest_signal(raw) + 1e-3 * range.scale
  claim range.true_signal(raw, deviation) >= range.least_signal(raw) - 1e-3 * range.scale
  claim range.true_signal(raw, deviation).abs() <= 5e10 * range.scale
  claim range.greatest_signal(raw).abs() <= 5e10 * range.scale
  claim range.least_signal(raw).abs() <= 5e10 * range.scale

  signal = (raw - range.zero + deviation.counts) * range.scale
  most = (raw - range.zero + (range.zero_tolerance + 1.0)) * range.scale
  least = (raw - range.zero - (range.zero_tolerance + 1.0)) * range.scale
  prove signal.abs() <= 2e10 * range.scale
  prove most.abs() <= 2e10 * range.scale
  prove least.abs() <= 2e10 * range.scale
  prove signal <= most + 1e-4 * range.scale
  prove signal >= least - 1e-4 * range.scale
  raised_covers(signal, most, range.scale_tolerance, deviation.gain, range.scale)
  lowered_covers(signal, least, range.scale_tolerance, deviation.gain, range.scale)
}

proof fn stays_under(
  signal: F64,
  greatest: F64,
  top: F64,
  least_top: F64,
  headroom: Fraction,
  growth: F64,
  wide: Scale,
  narrow: Scale,
) {
  require signal.abs() <= 5e10 * wide, greatest.abs() <= 5e10 * wide
  require top.abs() <= 5e10 * narrow, least_top.abs() <= 5e10 * narrow
  require signal <= greatest + 1e-3 * wide, top >= least_top - 1e-3 * narrow
  require growth.abs() <= headroom, raised(greatest, headroom) < least_top

  claim signal * (1.0 + growth) < top + float_slack(wide, narrow)

  raised_covers(signal, greatest, headroom, growth, 16.0 * wide)
}

proof fn stays_over(
  signal: F64,
  least: F64,
  bottom: F64,
  greatest_bottom: F64,
  headroom: Fraction,
  growth: F64,
  wide: Scale,
  narrow: Scale,
) {
  require signal.abs() <= 5e10 * wide, least.abs() <= 5e10 * wide
  require bottom.abs() <= 5e10 * narrow, greatest_bottom.abs() <= 5e10 * narrow
  require signal >= least - 1e-3 * wide, bottom <= greatest_bottom + 1e-3 * narrow
  require growth.abs() <= headroom, lowered(least, headroom) > greatest_bottom

  claim signal * (1.0 + growth) > bottom - float_slack(wide, narrow)

  lowered_covers(signal, least, headroom, growth, 16.0 * wide)
}

proof fn raised_covers(signal: F64, bound: F64, by: Fraction, gain: F64, unit: F64) {
  require 1e-30 <= unit <= 1e32, signal.abs() <= 1e11 * unit, bound.abs() <= 1e11 * unit
  require signal <= bound + 1e-4 * unit, gain.abs() <= by

  claim signal * (1.0 + gain) <= raised(bound, by) + 1e-3 * unit
}

proof fn lowered_covers(signal: F64, bound: F64, by: Fraction, gain: F64, unit: F64) {
  require 1e-30 <= unit <= 1e32, signal.abs() <= 1e11 * unit, bound.abs() <= 1e11 * unit
  require signal >= bound - 1e-4 * unit, gain.abs() <= by

  claim signal * (1.0 + gain) >= lowered(bound, by) - 1e-3 * unit
}
