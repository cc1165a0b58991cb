// Turns a comparison into a weighted sum of the filter's unknowns.
//
// The unknowns are each range's two errors, measured in that range's tolerances. So a comparison
// moves whatever is least certain, a tolerance of 0 never moves, and a range takes along the others
// that have already been matched to it.

import ./calibration { Calibration }
import ./comparison { Comparison }
import ./ranges { Range }

// Says how much each error raises the new range's value above the old one's, at a signal that's the
// finer range's described value.
//
// The weights' proportions come from the description alone, with one signal for both ranges. So
// moving all the scales or all the zeros together has a weight of exactly 0, and the filter never
// does it. If they depended on what has been learned, each correction would leak into such a move.
pub fn weights_of(
  comparison: Comparison,
  signal: F64,
  calibrations: [Calibration],
  ranges: [Range],
) -> List<F64> {
  require comparison.before.range < ranges.size, comparison.after.range < ranges.size
  require calibrations.size == ranges.size

  claim result.size == 2 * ranges.size

  finer = min(comparison.before.range, comparison.after.range)
  finer_gain = calibrations[finer].gain(ranges[finer])
  var weights = List.filled(2 * ranges.size, 0.0), squares = 0.0, learned_squares = 0.0
  for (index, sign) in [(comparison.before.range, -1.0), (comparison.after.range, 1.0)] {
    range = ranges[index]
    by_scale = sign * range.scale_tolerance * signal
    by_zero = -sign * range.zero_tolerance * range.scale
    weights[2 * index] = by_scale
    weights[2 * index + 1] = by_zero

    gain = calibrations[index].gain(range)
    squares += by_scale * by_scale + by_zero * by_zero
    learned_squares += by_scale * by_scale * finer_gain / gain + by_zero * by_zero * gain
  }

  // What has been learned only sets their overall size, so that a large mismatch isn't overshot.
  if squares == 0.0 { weights } else { weights.map(weight => weight * (learned_squares / squares)) }
}
