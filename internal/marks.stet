// A range's marks are a share of the way from its zero to each limit. A reading that reaches one
// asks for a wider range before the signal clips.

part of ranges

pub type Share = F64 where 0.0 < it < 1.0

// A reading that's this many counts short of a mark is on it. Floats make 0.55 of 100 more than 55.
pub const mark_slack = 0.000_001

fn Range.mark(self, limit: Count, share: Share) -> F64 { @zero + share * (F64(limit) - @zero) }

// Returns the limit whose mark a reading is at or beyond.
pub fn Range.limit_neared_by(self, raw: Int, share: Share) -> Count? {
  if F64(raw) >= @mark(@high_limit, share) - mark_slack { return @high_limit }
  if F64(raw) <= @mark(@low_limit, share) + mark_slack { return @low_limit }
  none
}
