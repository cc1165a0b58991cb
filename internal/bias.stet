// Finds the comparisons that are biased by noise that decided a switch.
//
// Near the edge of fitting a range, a noisy signal goes there when its readings happen to be low,
// and to the next wider one when they happen to be high. Those errors never average away, and they
// look just like a mismatch between the two. Likewise, a signal that creeps up to a mark leaves its
// range on a reading that happens to be high.

import ./calibration { Calibration }
import ./comparison { Comparison }
import ./estimate { outlier_limit }
import ./ranges { FitSettings, Range, has_room, is_near_mark }

// A difference that's too large to be noise is always worth learning, so it doesn't count.
pub fn is_biased(
  comparison: Comparison,
  calibrations: [Calibration],
  ranges: [Range],
  fit: FitSettings,
) -> Bool {
  require comparison.before.range < ranges.size, comparison.after.range < ranges.size
  require calibrations.size == ranges.size

  Comparison { before, after, is_noisy, .. } = comparison
  if not is_noisy { return false }
  if after.range >= before.range {
    step = calibrations[after.range].value(after.raw) - calibrations[before.range].value(before.raw)

    // A signal that's this slow at a mark may also be turning round there.
    return is_near_mark(ranges, before.range, comparison.first_raw(), fit)
      and step.abs()
        <= most_from_noise(comparison, ranges[after.range]) + comparison.most_from_turning()
  }

  // The level is taken from the finer range, or this test would pick readings by their noise too.
  wide = ranges[before.range]
  level = calibrations[before.range].raw(calibrations[after.range].value(after.raw))
  if (before.raw - level).abs() > wide.noise / 2.0 * (1.0 + comparison.leverage() / wide.scale) {
    return false
  }

  // The edge of the next range doesn't count. There's no other to go to, and a signal that falls
  // slowly is only ever compared there.
  for narrow in max(after.range - 1, 0)..min(after.range + 1, before.range - 1) {
    if is_on_edge(level, before.range, narrow, ranges, fit) { return true }
  }

  false
}

// The largest step that noise could make, in common units. Any that got past this would be the most
// misleading of all, so it allows for a run that happens to look half as noisy as it is.
fn most_from_noise(comparison: Comparison, wide: Range) -> F64 {
  max(wide.noise / 2.0 * wide.scale, 2.0 * outlier_limit * comparison.variance.sqrt())
}

// Whether the narrow range has room for some of the noisy readings of a level, and not for others.
fn is_on_edge(level: F64, taken_on: Size, narrow: Size, ranges: [Range], fit: FitSettings) -> Bool {
  require narrow < taken_on < ranges.size

  wide = ranges[taken_on]
  (lowest, highest) = (level - wide.noise / 2.0, level + wide.noise / 2.0)

  // The readings that fit may be a few around zero, with the noise reaching past both ends.
  raws = [lowest, level, highest, min(max(wide.zero, lowest), highest)]
  fitting = raws.count(raw => {
    whole = raw.round().to_int_clamped(Int.min_value(), Int.max_value())
    has_room(ranges, narrow, whole, taken_on, fit)
  })

  0 < fitting < raws.size
}
