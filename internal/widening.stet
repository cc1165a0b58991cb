// Chooses the wider range to ask for, when a reading clips or reaches a mark.

part of ranges

// Where to go upon clipping. `next` keeps the most detail, and `widest` gets a valid reading
// soonest after a large step.
pub type Widening = next | widest

// Returns the range to ask for after a clipped reading, or none if no wider one would help. An
// earlier clip may have asked for one already.
pub inline fn range_for_clip(
  ranges: [Range],
  current: Size,
  raw: Int,
  earlier: Size?,
  fit: FitSettings,
  widening: Widening,
) -> Size? {
  require current < ranges.size
  proved require if earlier is some(standing) { standing < ranges.size }

  // Changing a request that helps could undo what an earlier clip at the bottom asked for.
  if earlier is some(standing)
      and ranges[standing].relieves(ranges[current], raw, fit.is_never_negative) {
    return standing
  }

  wider_range(ranges, current, raw, fit, widening)
}

// Returns the range to ask for after a valid reading, or none if it's at no mark that counts.
pub inline fn range_for_mark(ranges: [Range], current: Size, raw: Int, fit: FitSettings) -> Size? {
  require current < ranges.size, not ranges[current].clips(raw)

  claim if result is some(wider) { is_nearest_early(ranges, wider, current, raw, fit) }
  claim if result is none {
    every index in 0..ranges.size { not helps_early(ranges, index, current, raw, fit) }
  }

  limit = try ranges[current].limit_neared_by(raw, try fit.widen_at)
  wider_range(ranges, current, limit, fit, :next)
}

// Returns the first or the last of the wider ranges that would help with a clipped reading.
inline fn wider_range(
  ranges: [Range],
  current: Size,
  raw: Int,
  fit: FitSettings,
  widening: Widening,
) -> Size? {
  require current < ranges.size

  claim if result is some(wider) { is_preferred(ranges, wider, current, raw, fit, widening) }
  claim if result is none {
    every index in 0..ranges.size { not helps(ranges, index, current, raw, fit) }
  }

  wider = ranges[current + 1..]
  is_never_negative = fit.is_never_negative
  found = match widening {
    :next => wider.find_where(range => range.relieves(ranges[current], raw, is_never_negative))
    :widest =>
      wider.find_last_where(range => range.relieves(ranges[current], raw, is_never_negative))
  }

  current + 1 + try found
}

// Whether moving from the other range to this wider one could end the clipping of a reading.
fn Range.relieves(self, other: Range, raw: Int, is_never_negative: Bool) -> Bool {
  raw >= other.high_limit or (not other.covers_bottom(is_never_negative) and @reaches_below(other))
}

// The claims on widening are written in terms of these definitions, which are never compiled.

// Whether a reading at a range's bottom can only be noise.
spec fn is_dark_at_bottom(range: Range, fit: FitSettings) -> Bool {
  fit.is_never_negative and F64(range.low_limit) <= range.zero
}

// Whether a range is wider than the one that clipped, at the end where it clipped.
pub spec fn helps(ranges: [Range], index: Int, current: Int, raw: Int, fit: FitSettings) -> Bool {
  0 <= current < index < ranges.size
    and (raw >= ranges[current].high_limit
      or (ranges[index].reaches_below(ranges[current])
        and not is_dark_at_bottom(ranges[current], fit)))
}

pub spec fn is_preferred(
  ranges: [Range],
  index: Int,
  current: Int,
  raw: Int,
  fit: FitSettings,
  widening: Widening,
) -> Bool {
  helps(ranges, index, current, raw, fit) and every other in 0..ranges.size {
    if helps(ranges, other, current, raw, fit) {
      if widening == :next { index <= other } else { index >= other }
    }
  }
}

spec fn is_at_top_mark(range: Range, raw: Int, fit: FitSettings) -> Bool {
  fit.widen_at is some(share)
    and F64(raw) >= range.zero + share * (F64(range.high_limit) - range.zero) - mark_slack
}

spec fn is_at_bottom_mark(range: Range, raw: Int, fit: FitSettings) -> Bool {
  fit.widen_at is some(share)
    and F64(raw) <= range.zero + share * (F64(range.low_limit) - range.zero) + mark_slack
}

// Whether a range would help with a clip at the end whose mark a reading has reached.
pub spec fn helps_early(
  ranges: [Range],
  index: Int,
  current: Int,
  raw: Int,
  fit: FitSettings,
) -> Bool {
  0 <= current < index < ranges.size
    and (is_at_top_mark(ranges[current], raw, fit)
      or (is_at_bottom_mark(ranges[current], raw, fit)
        and ranges[index].reaches_below(ranges[current])
        and not is_dark_at_bottom(ranges[current], fit)))
}

pub spec fn is_nearest_early(
  ranges: [Range],
  index: Int,
  current: Int,
  raw: Int,
  fit: FitSettings,
) -> Bool {
  helps_early(ranges, index, current, raw, fit)
    and every other in 0..index { not helps_early(ranges, other, current, raw, fit) }
}
