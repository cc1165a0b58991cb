// Decides which comparisons to learn from, and refines each range's scale and zero with them.

part filtering

import ./bias { is_biased }
import ./calibration { Calibration, is_within_tolerance }
import ./comparison { Comparison, Level }
import ./estimate { Change, Estimate, outlier_limit }
import ./knowledge { Knowledge }
import ./matches { Matches, Step }
import ./ranges { FitSettings, Range }
import ./repeats { Repeats }
import ./strays { Sides, Strays }
import ./weights { weights_of }

pub type Learner {
  pub readonly calibrations: List<Calibration>,
  // Range i has the error in its scale at 2 * i, and the error in its zero at 2 * i + 1.
  errors: Estimate,
  // Ranges have the same number here if a chain of comparisons links them.
  groups: List<Size>,
  // The last new signal that each pair of ranges was compared at, by the narrower and the wider.
  signals: Map<(Size, Size), F64> = Map(),
  strays: Strays = Strays.new(),
  matches: Matches,
  repeats: Repeats = Repeats.new(),
  // The calibrations that an earlier run left, if there was one.
  inherited: ProofOnly<List<Calibration>> = proof_only([]),
  // Every comparison of this run that was news, whether or not it was learned from.
  pub readonly compared: ProofOnly<List<Comparison>> = proof_only([]),
}
  claim @errors.means.size == 2 * @calibrations.size
  claim @groups.size == @calibrations.size and @matches.range_count == @calibrations.size

pub fn Learner.new(ranges: [Range]) -> Learner {
  claim result.is_sound(ranges) and result.compared.is_empty()

  Learner {
    calibrations: ranges.map(range => Calibration { scale: range.scale, zero: range.zero }),
    errors: Estimate.new(2 * ranges.size),
    groups: List.filled_by(ranges.size, i => i),
    matches: Matches.new(ranges.size),
  }
}

pub fn Learner.knowledge(self) -> Knowledge {
  // This names every field, so that a new one can't be left out by mistake.
  Learner {
    calibrations,
    errors,
    groups,
    signals,
    strays,
    matches,
    repeats,
    inherited: _,
    compared: _,
  } = self

  Knowledge { calibrations, errors, groups, signals, strays, matches, repeats }
}

// Returns none if the knowledge breaks a rule that every learner of these ranges keeps.
pub fn Learner.resume(take knowledge: Knowledge, ranges: [Range]) -> Learner? {
  claim if result is some(learner) {
    learner.is_sound(ranges) and identical(learner.knowledge(), old knowledge)
  }

  claim every learner: Learner {
    if learner.is_sound(ranges) and identical(learner.knowledge(), old knowledge) {
      result is not none
    }
  }

  if not knowledge.is_possible_for(ranges) { return none }
  Knowledge { calibrations, errors, groups, signals, strays, matches, repeats } = take knowledge
  Learner {
    inherited: proof_only(calibrations),
    calibrations,
    errors,
    groups,
    signals,
    strays,
    matches,
    repeats,
  }
}

// What became of a comparison. It's learned unless one of the others applies first.
pub type Verdict =
  | biased        // Its own noise may have decided the switch.
  | bent          // Its step may only be what's left of a bend.
  | repeat        // It only repeats an earlier one's rounding.
  | implausible   // The tolerances can't explain it.
  | too_small     // Its signal is small beside a match, and its step may only be nonlinearity.
  | stray         // It contradicts what has been learned, and no earlier stray agrees with it.
  | undoes_match  // The tolerances leave no way to learn it and keep a much larger match.
  | learned

// Learns from a comparison, or says why not. No other function decides that. The fits are the
// settings that its first run was passed in under.
pub fn Learner.consider(
  edit self,
  comparison: Comparison,
  fits: [FitSettings],
  ranges: [Range],
) -> Verdict {
  require comparison.before.range < ranges.size, comparison.after.range < ranges.size
  proved require @is_sound(ranges)

  claim @is_sound(ranges)
  claim if result is :biased | :bent | :repeat {
    @differs_only_in_repeats(old self)
  } else {
    identical(@compared, old @compared + [comparison])
  }

  if fits.any(fit => is_biased(comparison, @calibrations, ranges, fit)) { return :biased }

  // Ranges that are as described stay so until a comparison shows a mismatch. Any fast ramp could
  // hide a bend, so where that moves nothing, it's still counted.
  cause = comparison.cause_of(@difference_in(comparison), ranges)
  is_borne_out = cause != :mismatch and @has_both_as_described(comparison, ranges)
  if cause == :clear_bend or (cause == :hidden_bend and not is_borne_out) { return :bent }

  // The filter may be unsure if it ignored the earlier comparison, or has met a stray one since.
  step = @step_of(comparison, ranges)
  if @repeats.visit(step) == :same_rounding and @is_sure_of(step, ranges) { return :repeat }
  @repeats.admit_last()
  @compared = proof_only(@compared + [comparison])

  if not is_plausible(comparison, ranges) { return :implausible }

  // Even a step that's too small to learn can check a stray, or be a sign of drift.
  is_confirmed = @strays.check(step, @sides(comparison, ranges))
  @matches.watch(step)
  if @matches.can_ignore(step) { return :too_small }

  held = @matches.held_against(step)
    .map(matched => Step { ..matched, size: @mismatch_at(matched.comparison) })
  fallback = if held.is_empty() { none } else { some(copy self) }
  if not @measure(step, is_confirmed, is_borne_out, held, ranges) {
    @strays.add(step)
    return :stray
  }

  if take fallback is some(earlier)
      and not held.all(matched => @keeps(matched) or matched.is_rivaled_by(step.counts())) {
    self = earlier
    return :undoes_match
  }

  :learned
}

// Whether the difference at a step's signal is already known about as well as it would show.
fn Learner.is_sure_of(self, step: Step, ranges: [Range]) -> Bool {
  require step.comparison.before.range < ranges.size, step.comparison.after.range < ranges.size
  require @calibrations.size == ranges.size

  Step { comparison, signal, .. } = step
  known_signal = @signal_near(signal, comparison.variance) else signal
  @errors.variance_of(weights_of(comparison, known_signal, @calibrations, ranges))
      <= 2.0 * comparison.variance
    and not @strays.would_be_checked_by(step)
}

fn Learner.sides(self, comparison: Comparison, ranges: [Range]) -> Sides {
  require comparison.before.range < ranges.size, comparison.after.range < ranges.size
  require @calibrations.size == ranges.size

  (finer, wider) = comparison.pair()
  var most_from_zeros = 0.0
  for index in [finer, wider] {
    (learned, range) = (@calibrations[index], ranges[index])
    most_from_zeros += (range.zero_tolerance + (learned.zero - range.zero).abs()) * learned.scale
  }

  Sides { finer: @calibrations[finer], wider: @calibrations[wider], most_from_zeros }
}

// How far the wider range's value is above the finer one's.
pub fn Learner.mismatch_at(self, comparison: Comparison) -> F64 {
  require comparison.before.range < @calibrations.size, comparison.after.range < @calibrations.size

  @value(comparison.wider()) - @value(comparison.finer())
}

// How far the first level's value is above the second's.
fn Learner.difference_in(self, comparison: Comparison) -> F64 {
  require comparison.before.range < @calibrations.size, comparison.after.range < @calibrations.size

  @value(comparison.before) - @value(comparison.after)
}

fn Learner.step_of(self, comparison: Comparison, ranges: [Range]) -> Step {
  require comparison.before.range < ranges.size, comparison.after.range < ranges.size
  require @calibrations.size == ranges.size

  (finer, wider) = comparison.pair()
  size = @mismatch_at(comparison)
  var room_in_zeros = 0.0
  for (index, way) in [(wider, size.sign()), (finer, -size.sign())] {
    (learned, range) = (@calibrations[index], ranges[index])
    room_in_zeros += (range.zero_tolerance - way * (learned.zero - range.zero)) * learned.scale
  }

  Step {
    comparison,
    signal: comparison.finer().described_value(ranges),
    size,
    room_in_zeros,
    fine_count: ranges[finer].scale,
    wide_count: ranges[wider].scale,
  }
}

// Whether a step is still the size that it was, to a millionth of a count or what floats allow.
fn Learner.keeps(self, step: Step) -> Bool {
  proved require step.comparison.is_among(@calibrations.size)

  (@mismatch_at(step.comparison) - step.size).abs()
    <= 1e-6 * step.wide_count + 1e-13 * step.signal.abs()
}

// Whether a comparison's two ranges are still exactly as described.
fn Learner.has_both_as_described(self, comparison: Comparison, ranges: [Range]) -> Bool {
  require comparison.before.range < ranges.size, comparison.after.range < ranges.size
  require @calibrations.size == ranges.size

  (first, second) = (comparison.before.range, comparison.after.range)
  @calibrations[first].is_as_described(ranges[first])
    and @calibrations[second].is_as_described(ranges[second])
}

// Signals that are within this many of a comparison's standard deviations count as the same one.
const same_signal_limit = 16.0

// Only a change of signal tells an error in scale from one in zero. Noise would pass for such a
// change, and for a mismatch that goes with it, so a signal that hasn't clearly moved is held
// still.
fn Learner.signal_near(self, signal: F64, variance: F64) -> F64? {
  limit = same_signal_limit * variance.sqrt()
  for _, known in @signals {
    if (known - signal).abs() <= limit { return known }
  }

  none
}

fn Learner.value(self, level: Level) -> F64 {
  require level.range < @calibrations.size

  @calibrations[level.range].value(level.raw)
}

// Whether errors that are within the two ranges' tolerances could explain a comparison.
fn is_plausible(comparison: Comparison, ranges: [Range]) -> Bool {
  require comparison.before.range < ranges.size, comparison.after.range < ranges.size

  var difference = 0.0, allowed = outlier_limit * comparison.variance.sqrt()
  for (level, sign) in [(comparison.before, -1.0), (comparison.after, 1.0)] {
    range = ranges[level.range]
    value = level.described_value(ranges)
    zero_error = range.zero_tolerance * range.scale
    difference += sign * value
    allowed += zero_error + (value.abs() + zero_error) * range.scale_tolerance
  }

  difference.abs() <= allowed
}

pub spec fn Learner.differs_only_in_repeats(self, other: Learner) -> Bool {
  identical(self, Learner { ..other, repeats: @repeats })
}

// The last part says that a range isn't linked to any other until it has been compared.
pub spec fn Learner.is_sound(self, ranges: [Range]) -> Bool {
  @is_within_tolerances(ranges)
    and @leaves_uncompared_alone(ranges)
    and @keeps_a_true_description(ranges)
    and every i in 0..ranges.size {
      @has_compared(i)
        or every other in 0..ranges.size { other == i or @groups[other] != @groups[i] }
    }
}

// Whether each range that was never in a comparison is exactly as described.
spec fn Learner.leaves_uncompared_alone(self, ranges: [Range]) -> Bool {
  every i in 0..ranges.size { @has_compared(i) or @is_as_described(i, ranges) }
}

// Whether all the ranges are exactly as described, if they began so and rounding explains every
// comparison.
spec fn Learner.keeps_a_true_description(self, ranges: [Range]) -> Bool {
  began_as_described = every i, first in @inherited {
    ranges.get(i) is some(range) and first.scale == range.scale and first.zero == range.zero
  }

  if began_as_described
      and every comparison in @compared { is_within_rounding(comparison, ranges) } {
    every i in 0..ranges.size { @is_as_described(i, ranges) }
  }
}

// Whether a range was in a comparison, in this run or an earlier one, and its calibration counts
// one.
spec fn Learner.has_compared(self, index: Int) -> Bool {
  @calibrations.get(index) is some(learned)
    and learned.comparisons > 0
    and ((@inherited.get(index) is some(first) and first.comparisons > 0)
      or any comparison in @compared {
        comparison.before.range == index or comparison.after.range == index
      })
}

spec fn Learner.is_as_described(self, index: Int, ranges: [Range]) -> Bool {
  @calibrations.get(index) is some(learned)
    and ranges.get(index) is some(range)
    and learned.scale == range.scale
    and learned.zero == range.zero
}

spec fn is_within_rounding(comparison: Comparison, ranges: [Range]) -> Bool {
  first = ranges.get(comparison.before.range) else return false
  second = ranges.get(comparison.after.range) else return false
  difference = (comparison.before.raw - first.zero) * first.scale
    - (comparison.after.raw - second.zero) * second.scale
  difference.abs() <= 0.5 * first.scale + 0.5 * second.scale
}

spec fn Learner.is_within_tolerances(self, ranges: [Range]) -> Bool {
  @calibrations.size == ranges.size
    and every i in 0..ranges.size { is_within_tolerance(@calibrations[i], ranges[i]) }
}
