// Decides when it's safe to narrow. For each range it keeps the time since which every reading
// would have fitted there, which covers the recent peak without storing any readings.

import ./ranges { FitSettings, Range, has_room }

// A raw reading, with the circumstances that it was taken in.
pub data Observation { raw: Int, at: Duration, range: Size, is_settled: Bool }

pub type NarrowingWait {
  fits_since: List<Duration?>,
  pub readonly seen: ProofOnly<List<Observation>> = proof_only([]),
  // The readings since the hold time last started again.
  pub readonly counted: ProofOnly<List<Observation>> = proof_only([]),
}

pub fn NarrowingWait.new(ranges: [Range]) -> NarrowingWait {
  NarrowingWait { fits_since: ranges.map(_ => none) }
}

pub fn NarrowingWait.restart(edit self) {
  claim @counted.is_empty() and @seen == old @seen
  claim every start in @fits_since { start is none }

  for edit since in @fits_since { since = none }
  @counted = proof_only([])
}

pub fn NarrowingWait.record(
  edit self,
  observation: Observation,
  ranges: [Range],
  fit: FitSettings,
) {
  require observation.range < ranges.size
  proved require @is_sound(ranges, fit)
  proved require @is_complete(ranges, fit)
  proved require every earlier in @seen { earlier.at <= observation.at }

  claim @seen == old @seen + [observation] and @counted == old @counted + [observation]
  claim @is_sound(ranges, fit)
  claim @is_complete(ranges, fit)

  // The finest range has nothing to narrow to, so it skips the arithmetic.
  if observation.range == 0 {
    for edit since in @fits_since { since = none }
  } else {
    for target, edit since in @fits_since {
      since = if fits(observation, ranges, target, fit) { since else observation.at } else { none }
    }
  }

  @seen = proof_only(@seen + [observation])
  @counted = proof_only(@counted + [observation])
}

// Returns the narrowest range that has had room for every reading over the whole hold time.
pub fn NarrowingWait.narrowest(self, now: Duration, hold: Duration) -> Size? {
  @fits_since.find_where(start => has_lasted(start, now, hold))
}

// Whether one range has had room for every reading over the whole hold time.
pub fn NarrowingWait.allows(self, target: Size, now: Duration, hold: Duration) -> Bool {
  target < @fits_since.size and has_lasted(@fits_since[target], now, hold)
}

fn has_lasted(start: Duration?, now: Duration, hold: Duration) -> Bool {
  start is some(since) and now - since >= hold
}

fn fits(observation: Observation, ranges: [Range], target: Size, fit: FitSettings) -> Bool {
  require observation.range < ranges.size

  observation.is_settled
    and target < observation.range
    and has_room(ranges, target, observation.raw, observation.range, fit)
}

pub spec fn NarrowingWait.is_sound(self, ranges: [Range], fit: FitSettings) -> Bool {
  every target, start in @fits_since {
    if start is some(since) { has_fitted_since(@seen, ranges, target, fit, since) }
  }
}

// Whether no run of readings that fit has been overlooked.
pub spec fn NarrowingWait.is_complete(self, ranges: [Range], fit: FitSettings) -> Bool {
  @fits_since.size == ranges.size and every target, start in @fits_since {
    every first in 0..@counted.size {
      if all_fit_from(@counted, first, ranges, target, fit) {
        start is some(since) and since <= @counted[first].at
      }
    }
  }
}

pub spec fn all_fit_from(
  readings: [Observation],
  first: Int,
  ranges: [Range],
  target: Int,
  fit: FitSettings,
) -> Bool {
  every i in max(first, 0)..readings.size { would_fit(readings[i], ranges, target, fit) }
}

// Whether a reading at this time, and every one that was taken later, was settled and would have
// fitted the target.
pub spec fn has_fitted_since(
  seen: [Observation],
  ranges: [Range],
  target: Int,
  fit: FitSettings,
  since: Duration,
) -> Bool {
  (any first in seen { first.at == since and would_fit(first, ranges, target, fit) })
    and every later in seen {
      if later.at > since { would_fit(later, ranges, target, fit) }
    }
}

pub spec fn would_fit(seen: Observation, ranges: [Range], target: Int, fit: FitSettings) -> Bool {
  seen.is_settled
    and 0 <= target < seen.range < ranges.size
    and has_room(ranges, target, seen.raw, seen.range, fit)
}
