// Refines each range's scale and zero from comparisons between ranges.
//
// This is a Kalman filter. Its unknowns are each range's two errors, measured in that range's
// tolerances. So a comparison moves whatever is least certain, a tolerance of 0 never moves, and a
// range takes along the others that have already been matched to it.

import ./ranges { Range }
import ./steady { Comparison, Level }

// The best estimate of a range's scale and zero, and how many comparisons have gone into it.
pub data Calibration { scale: F64, zero: F64, comparisons: Size = 0 }

pub fn Calibration.value(self, raw: F64) -> F64 { (raw - @zero) * @scale }

// A comparison that's off by more than this many standard deviations is taken to mean that the
// signal changed during the switch.
const outlier_limit = 4.0

// The share of its certainty that the filter gives up at each comparison, so that it can follow
// hardware that drifts. It gives up more at a surprise, so that it yields if that keeps happening.
const usual_doubt = 0.000_001
const doubt_after_surprise = 0.01

pub type Learner {
  pub readonly calibrations: List<Calibration>,
  // The covariance of the unknowns. Range i has its scale at 2 * i, and its zero at 2 * i + 1.
  covariance: List<List<F64>>,
}
  claim @covariance.size == 2 * @calibrations.size
  claim every row in @covariance { row.size == @covariance.size }

pub fn Learner.new(ranges: [Range]) -> Learner {
  claim result.is_within_tolerances(ranges)

  size = 2 * ranges.size
  Learner {
    calibrations: ranges.map(range => Calibration { scale: range.scale, zero: range.zero }),
    covariance: List.filled_by(size, i => List.filled_by(size, j => first_covariance(i, j))),
  }
}

// At first each error is about the size of its tolerance, and they're unrelated.
fn first_covariance(i: Int, j: Int) -> F64 {
  if i == j { 1.0 } else { 0.0 }
}

pub fn Learner.learn(edit self, comparison: Comparison, ranges: [Range]) {
  require comparison.before.range < ranges.size, comparison.after.range < ranges.size
  proved require @is_within_tolerances(ranges)

  claim @is_within_tolerances(ranges)

  if not is_plausible(comparison, ranges) { return }
  @doubt(usual_doubt)

  Comparison { before, after, variance } = comparison
  mismatch = @value(before) - @value(after)
  signal = @value(if before.range < after.range { before } else { after })

  // How each unknown varies with the gap from the old range's value up to the new one's.
  leverage = @covariance.map(row => effect(row, comparison, signal, ranges))
  expected = effect(leverage, comparison, signal, ranges) + variance
  if mismatch * mismatch > outlier_limit * outlier_limit * expected {
    @doubt(doubt_after_surprise)
    return
  }

  for i, edit row in @covariance {
    for j, edit entry in row { entry -= leverage[i] * leverage[j] / expected }
  }

  for i, edit calibration in @calibrations {
    invariant @is_within_tolerances(ranges)

    scale_step = leverage[2 * i] / expected * mismatch
    zero_step = leverage[2 * i + 1] / expected * mismatch
    calibration = calibration.adjusted(scale_step, zero_step, ranges[i])
    if i == before.range or i == after.range { calibration.comparisons += 1 }
  }
}

fn Learner.value(self, level: Level) -> F64 {
  require level.range < @calibrations.size

  @calibrations[level.range].value(level.raw)
}

// Moves the covariance part of the way back to where it began.
fn Learner.doubt(edit self, share: F64) {
  for i, edit row in @covariance {
    for j, edit entry in row { entry += share * (first_covariance(i, j) - entry) }
  }
}

// Whether errors that are within the two ranges' tolerances could explain a comparison.
fn is_plausible(comparison: Comparison, ranges: [Range]) -> Bool {
  require comparison.before.range < ranges.size, comparison.after.range < ranges.size

  var difference = 0.0, allowed = outlier_limit * comparison.variance.sqrt()
  for (level, sign) in [(comparison.before, -1.0), (comparison.after, 1.0)] {
    range = ranges[level.range]
    value = (level.raw - range.zero) * range.scale
    zero_error = range.zero_tolerance * range.scale
    difference += sign * value
    allowed += zero_error + (value.abs() + zero_error) * range.scale_tolerance
  }

  difference.abs() <= allowed
}

// How much these steps in the unknowns would raise the new range's value above the old one's.
fn effect(steps: [F64], comparison: Comparison, signal: F64, ranges: [Range]) -> F64 {
  require comparison.before.range < ranges.size, comparison.after.range < ranges.size
  require steps.size == 2 * ranges.size

  var total = 0.0
  for (index, sign) in [(comparison.before.range, -1.0), (comparison.after.range, 1.0)] {
    range = ranges[index]
    total += sign * steps[2 * index] * range.scale_tolerance * signal
    total -= sign * steps[2 * index + 1] * range.zero_tolerance * range.scale
  }

  total
}

// The steps are in tolerances. The result is clamped to them, so that misleading comparisons can
// only ever cost as much accuracy as the user said the range might lack.
fn Calibration.adjusted(self, scale_step: F64, zero_step: F64, range: Range) -> Calibration {
  claim is_within_tolerance(result, range)

  scale = @scale * (scale_step * range.scale_tolerance).exp()
  zero = @zero + zero_step * range.zero_tolerance
  if scale.is_nan() or zero.is_nan() { panic("every variance is positive and finite") }

  scale_error = range.scale * range.scale_tolerance
  Calibration {
    ..self,
    scale: scale.clamp(range.scale - scale_error, range.scale + scale_error),
    zero: zero.clamp(range.zero - range.zero_tolerance, range.zero + range.zero_tolerance),
  }
}

pub spec fn Learner.is_within_tolerances(self, ranges: [Range]) -> Bool {
  @calibrations.size == ranges.size
    and every i in 0..ranges.size { is_within_tolerance(@calibrations[i], ranges[i]) }
}

pub spec fn is_within_tolerance(calibration: Calibration, range: Range) -> Bool {
  scale_error = range.scale * range.scale_tolerance
  range.scale - scale_error <= calibration.scale <= range.scale + scale_error
    and range.zero - range.zero_tolerance <= calibration.zero <= range.zero + range.zero_tolerance
}
