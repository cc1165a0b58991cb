// A range's marks are a share of the way from its zero to each limit. A reading that reaches one
// asks for a wider range before the signal clips.

part of ranges

pub type Share = F64 where 0.0 < it < 1.0

// A reading that's this many counts short of a mark is on it. Floats make 0.55 of 100 more than 55.
const mark_slack = 0.000_001

fn Range.mark(self, limit: Count, share: Share) -> Position {
  claim if F64(limit).abs() <= 5e9 and @zero.abs() <= 5e9 { result.abs() <= 5.1e9 }

  @zero + share * (F64(limit) - @zero)
}

// Returns the limit whose mark a reading is at or beyond.
fn Range.limit_neared_by(self, raw: Int, share: Share) -> Count? {
  if F64(raw) >= @mark(@high_limit, share) - mark_slack { return @high_limit }
  if F64(raw) <= @mark(@low_limit, share) + mark_slack { return @low_limit }
  none
}

// Whether a wider range would help with a clip at a range's bottom. At the top, any would.
fn bottom_mark_counts(ranges: [Range], index: Size, is_never_negative: Bool) -> Bool {
  require index < ranges.size

  range = ranges[index]
  not range.covers_bottom(is_never_negative)
    and ranges[index + 1..].any(wider => wider.reaches_below(range))
}

// Whether the signal behind a reading on a wider range is sure to stay short of the target's marks
// that count. One-sided ranges get no exception here, since the mark would send the signal back.
fn is_short_of_marks(
  ranges: [Range],
  target: Size,
  raw: Int,
  taken_on: Size,
  fit: FitSettings,
) -> Bool {
  require target < taken_on < ranges.size

  share = fit.widen_at else return true
  (narrow, wide) = (ranges[target], ranges[taken_on])
  bottom = narrow.mark(narrow.low_limit, share)
  raw < wide.high_limit
    and narrow.stays_under_mark(max(raw, wide.low_limit), wide, fit)
    and ((raw > wide.low_limit and narrow.stays_over(bottom, raw, wide, fit.headroom))
      or not bottom_mark_counts(ranges, target, fit.is_never_negative))
}

fn Range.stays_under_mark(self, raw: Count, taken_on: Range, fit: FitSettings) -> Bool {
  share = fit.widen_at else return true
  @stays_under(@mark(@high_limit, share), raw, taken_on, fit.headroom)
}

// Whether a reading is at or beyond a bottom mark that counts.
fn is_sent_wider_at_bottom(ranges: [Range], index: Size, raw: Int, fit: FitSettings) -> Bool {
  require index < ranges.size

  share = fit.widen_at else return false
  ranges[index].limit_neared_by(raw, share) == ranges[index].low_limit
    and bottom_mark_counts(ranges, index, fit.is_never_negative)
}

// Whether a level is so near a mark that counts that noise decides which reading reaches it. The
// range isn't the widest.
pub fn is_near_mark(ranges: [Range], index: Size, level: F64, fit: FitSettings) -> Bool {
  require index < ranges.size

  share = fit.widen_at else return false
  range = ranges[index]
  (level - range.mark(range.high_limit, share)).abs() <= range.noise
    or ((level - range.mark(range.low_limit, share)).abs() <= range.noise
      and bottom_mark_counts(ranges, index, fit.is_never_negative))
}
