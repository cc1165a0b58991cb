// Refines each range's scale and zero from comparisons between ranges.
//
// The unknowns are each range's two errors, measured in that range's
// tolerances. So a comparison moves whatever is least certain, a tolerance of 0 never moves, and a
// range takes along the others that have already been matched to it.

import ./comparison { Cause, Comparison, Level }
import ./estimate { Change, Estimate, outlier_limit }
import ./matches { Matches, Step }
import ./ranges { Range }
import ./strays { Sides, Strays }

// The best estimate of a range's scale and zero, and how many comparisons have gone into it.
pub data Calibration { scale: F64, zero: F64, comparisons: Size = 0 }

pub fn Calibration.value(self, raw: F64) -> F64 { (raw - @zero) * @scale }

pub fn Calibration.raw(self, value: F64) -> F64 { value / @scale + @zero }

pub type Learner {
  pub readonly calibrations: List<Calibration>,
  // Range i has the error in its scale at 2 * i, and the error in its zero at 2 * i + 1.
  errors: Estimate,
  // Ranges have the same number here if a chain of comparisons links them.
  groups: List<Size>,
  // The last new signal that each pair of ranges was compared at, by the narrower and the wider.
  signals: Map<(Size, Size), F64> = Map(),
  strays: Strays = Strays.new(),
  matches: Matches,
  // The calibrations that an earlier run left, if there was one.
  inherited: ProofOnly<List<Calibration>> = proof_only([]),
  // Every comparison of this run, whether or not it was learned from.
  pub readonly compared: ProofOnly<List<Comparison>> = proof_only([]),
}
  claim @errors.means.size == 2 * @calibrations.size
  claim @groups.size == @calibrations.size and @matches.range_count == @calibrations.size

pub fn Learner.new(ranges: [Range]) -> Learner {
  claim result.is_sound(ranges) and result.compared.is_empty()

  Learner {
    calibrations: ranges.map(range => Calibration { scale: range.scale, zero: range.zero }),
    errors: Estimate.new(2 * ranges.size),
    groups: List.filled_by(ranges.size, i => i),
    matches: Matches.new(ranges.size),
  }
}

// All of a learner's fields that aren't only for proofs.
pub data Knowledge {
  calibrations: List<Calibration>,
  errors: Estimate,
  groups: List<Size>,
  signals: Map<(Size, Size), F64>,
  strays: Strays,
  matches: Matches,
}

pub fn Learner.knowledge(self) -> Knowledge {
  // This names every field, so that a new one can't be left out by mistake.
  Learner { calibrations, errors, groups, signals, strays, matches, inherited: _, compared: _ } =
    self
  Knowledge { calibrations, errors, groups, signals, strays, matches }
}

// Returns none if the knowledge breaks a rule that every learner of these ranges keeps.
pub fn Learner.resume(take knowledge: Knowledge, ranges: [Range]) -> Learner? {
  claim if result is some(learner) {
    learner.is_sound(ranges) and identical(learner.knowledge(), old knowledge)
  }

  claim every learner: Learner {
    if learner.is_sound(ranges) and identical(learner.knowledge(), old knowledge) {
      result is not none
    }
  }

  Knowledge { calibrations, errors, groups, signals, strays, matches } = take knowledge
  if calibrations.size != ranges.size
      or errors.means.size != 2 * ranges.size
      or groups.size != ranges.size
      or matches.range_count != ranges.size {
    return none
  }

  for i, learned in calibrations {
    range = ranges[i]
    if not learned.is_allowed_by(range) { return none }
    if learned.comparisons > 0 { continue }
    if learned.scale != range.scale or learned.zero != range.zero { return none }
    if groups[..i].has(groups[i]) or groups[i + 1..].has(groups[i]) { return none }
  }

  Learner {
    inherited: proof_only(calibrations),
    calibrations,
    errors,
    groups,
    signals,
    strays,
    matches,
  }
}

pub fn Learner.learn(edit self, comparison: Comparison, ranges: [Range]) {
  require comparison.before.range < ranges.size, comparison.after.range < ranges.size
  proved require @is_sound(ranges)

  claim @is_sound(ranges)
  claim identical(@compared, old @compared + [comparison])

  @compared = proof_only(@compared + [comparison])
  if not is_plausible(comparison, ranges) { return }
  step = @step_of(comparison, ranges)
  is_confirmed = @strays.check(step, @sides(comparison, ranges))
  @matches.watch(step)
  if @matches.can_ignore(step) { return }

  held =
    @matches.held_against(step).map(matched => Step { ..matched, size: @step(matched.comparison) })
  if held.is_empty() { return @measure(step, is_confirmed, held, ranges) }

  // The tolerances may keep a match from being held. A much smaller comparison is then dropped.
  var trial = copy self
  trial.measure(step, is_confirmed, held, ranges)
  if held.all(matched => trial.keeps(matched) or 2.0 * step.counts() > matched.counts()) {
    self = trial
  }
}

// Passes a comparison to the filter. It's confirmed if it agrees with a stray one.
fn Learner.measure(edit self, step: Step, is_confirmed: Bool, held: [Step], ranges: [Range]) {
  proved require step.comparison.is_among(ranges.size) and @is_sound(ranges)
  proved require every matched in held { matched.comparison.is_among(ranges.size) }
  proved require @compared.last() is some(last) and identical(last, step.comparison)

  claim @is_sound(ranges) and identical(@compared, old @compared)

  Step { comparison, signal, .. } = step
  Comparison { before, after, variance, .. } = comparison
  known_signal = @signal_near(signal, variance)
  weights = @weights(comparison, known_signal else signal, ranges)
  is_borne_out =
    @has_both_as_described(comparison, ranges) and @cause_of(comparison, ranges) != :mismatch
  surprise = if is_borne_out { 0.0 } else { @value(before) - @value(after) }
  doubt = if is_borne_out { comparison.variance_of_agreement() } else { variance }

  (group, joining) = (@groups[before.range], @groups[after.range])
  groups = @groups.map(other => if other == joining { group } else { other })
  is_linked = List.filled_by(@errors.means.size, i => groups[i / 2] == group)
  if is_confirmed {
    @errors.make_room_for(weights, surprise, @untouched_by(comparison, ranges))
  }

  if not @errors.measure(weights, surprise, doubt, is_linked) {
    @strays.add(step)
    return
  }

  if known_signal is none { @signals[comparison.pair()] = signal }

  @groups = groups
  @center(group, ranges)
  if not is_borne_out {
    @recalibrate(group, ranges)
    @restore(held, group, ranges)
  }

  // A signal that can't be told from 0 says nothing about the scales.
  if signal.abs() > same_signal_limit * variance.sqrt() {
    @matches.record(step, left: @step_of(comparison, ranges))
  }

  @calibrations[before.range].comparisons += 1
  @calibrations[after.range].comparisons += 1
}

// The weights of the matches that a change in two ranges casts no doubt on. They're of two others,
// which have shown no sign of a change themselves.
fn Learner.untouched_by(self, changed: Comparison, ranges: [Range]) -> List<List<F64>> {
  require @calibrations.size == ranges.size

  claim every weights in result { weights.size == @errors.means.size }

  suspects = [changed.before.range, changed.after.range]
  var found = List<List<F64>>()
  for matched in @matches.all() {
    pair = matched.comparison.pair()
    if suspects.has(pair.0) or suspects.has(pair.1) or @strays.has_unchecked(pair) { continue }
    found.push(@weights(matched.comparison, matched.signal, ranges))
  }

  found
}

// Whether the difference at a comparison's signal is already known about as well as it would show.
pub fn Learner.is_sure_of(self, comparison: Comparison, ranges: [Range]) -> Bool {
  require comparison.before.range < ranges.size, comparison.after.range < ranges.size
  require @calibrations.size == ranges.size

  signal = described_value(comparison.finer(), ranges)
  weights = @weights(comparison, @signal_near(signal, comparison.variance) else signal, ranges)
  @errors.variance_of(weights) <= 2.0 * comparison.variance
    and not @strays.would_be_checked_by(@step_of(comparison, ranges))
}

fn Learner.sides(self, comparison: Comparison, ranges: [Range]) -> Sides {
  require comparison.before.range < ranges.size, comparison.after.range < ranges.size
  require @calibrations.size == ranges.size

  (finer, wider) = comparison.pair()
  var most_from_zeros = 0.0
  for index in [finer, wider] {
    (learned, range) = (@calibrations[index], ranges[index])
    most_from_zeros += (range.zero_tolerance + (learned.zero - range.zero).abs()) * learned.scale
  }

  Sides { finer: @calibrations[finer], wider: @calibrations[wider], most_from_zeros }
}

// How far the wider range's value is above the finer one's.
pub fn Learner.step(self, comparison: Comparison) -> F64 {
  require comparison.before.range < @calibrations.size, comparison.after.range < @calibrations.size

  @value(comparison.wider()) - @value(comparison.finer())
}

fn Learner.step_of(self, comparison: Comparison, ranges: [Range]) -> Step {
  require comparison.before.range < ranges.size, comparison.after.range < ranges.size
  require @calibrations.size == ranges.size

  (finer, wider) = comparison.pair()
  size = @step(comparison)
  var room_in_zeros = 0.0
  for (index, way) in [(wider, size.sign()), (finer, -size.sign())] {
    (learned, range) = (@calibrations[index], ranges[index])
    room_in_zeros += (range.zero_tolerance - way * (learned.zero - range.zero)) * learned.scale
  }

  Step {
    comparison,
    signal: described_value(comparison.finer(), ranges),
    size,
    room_in_zeros,
    fine_count: ranges[finer].scale,
    wide_count: ranges[wider].scale,
  }
}

// Whether a step is still the size that it was, to a millionth of a count or what floats allow.
fn Learner.keeps(self, step: Step) -> Bool {
  proved require step.comparison.is_among(@calibrations.size)

  (@step(step.comparison) - step.size).abs() <= 1e-6 * step.wide_count + 1e-13 * step.signal.abs()
}

// Each pass leaves a share of the change that's about the size of the ranges' mismatch.
const max_passes = 16

// Brings some steps in a group back to the sizes that they were. The filter is linear, so that
// takes a few passes.
fn Learner.restore(edit self, held: [Step], group: Size, ranges: [Range]) {
  proved require every matched in held { matched.comparison.is_among(ranges.size) }
  proved require @is_within_tolerances(ranges)

  claim @is_within_tolerances(ranges)
  claim every i, calibration in @calibrations {
    calibration.comparisons == (old @calibrations)[i].comparisons
      and (@groups[i] == group or identical(calibration, (old @calibrations)[i]))
  }

  for _ in 0..max_passes {
    if held.all(matched => @keeps(matched)) { return }
    @errors.apply(held.map(matched => {
      Step { comparison, signal, size, .. } = matched
      widening = Comparison { ..comparison, before: comparison.finer(), after: comparison.wider() }
      Change { weights: @weights(widening, signal, ranges), amount: size - @step(comparison) }
    }))

    @center(group, ranges)
    @recalibrate(group, ranges)
  }
}

// Makes a group's calibrations from its errors, and leaves the other ranges alone.
fn Learner.recalibrate(edit self, group: Size, ranges: [Range]) {
  proved require @is_within_tolerances(ranges)

  claim @is_within_tolerances(ranges)
  claim every i, calibration in @calibrations {
    calibration.comparisons == (old @calibrations)[i].comparisons
      and (@groups[i] == group or identical(calibration, (old @calibrations)[i]))
  }

  for i, edit calibration in @calibrations {
    if @groups[i] == group {
      calibration.set_errors(@errors.means[2 * i], @errors.means[2 * i + 1], ranges[i])
    }
  }
}

fn Learner.cause_of(self, comparison: Comparison, ranges: [Range]) -> Cause {
  require comparison.before.range < ranges.size, comparison.after.range < ranges.size
  require @calibrations.size == ranges.size

  comparison.cause_of(@value(comparison.before) - @value(comparison.after), ranges)
}

// Any fast ramp could hide a bend. That moves nothing on ranges that are as described, so it's
// kept.
pub fn Learner.is_too_bent(self, comparison: Comparison, ranges: [Range]) -> Bool {
  require comparison.before.range < ranges.size, comparison.after.range < ranges.size
  require @calibrations.size == ranges.size

  cause = @cause_of(comparison, ranges)
  cause == :clear_bend or (cause == :hidden_bend and not @has_both_as_described(comparison, ranges))
}

// Whether a comparison's two ranges are still exactly as described.
fn Learner.has_both_as_described(self, comparison: Comparison, ranges: [Range]) -> Bool {
  require comparison.before.range < ranges.size, comparison.after.range < ranges.size
  require @calibrations.size == ranges.size

  for index in [comparison.before.range, comparison.after.range] {
    (learned, range) = (@calibrations[index], ranges[index])
    if learned.scale != range.scale or learned.zero != range.zero { return false }
  }

  true
}

// Signals that are within this many of a comparison's standard deviations count as the same one.
const same_signal_limit = 16.0

// Only a change of signal tells an error in scale from one in zero. Noise would pass for such a
// change, and for a mismatch that goes with it, so a signal that hasn't clearly moved is held
// still.
fn Learner.signal_near(self, signal: F64, variance: F64) -> F64? {
  limit = same_signal_limit * variance.sqrt()
  for _, known in @signals {
    if (known - signal).abs() <= limit { return known }
  }

  none
}

// When several ranges are held at their tolerances, the rest of their group can be moved further
// than they need be. No comparison would undo that, so this moves them all back if there's room.
fn Learner.center(edit self, group: Size, ranges: [Range]) {
  require @calibrations.size == ranges.size

  claim identical(@calibrations, old @calibrations)

  for is_zero in [false, true] {
    tolerances = ranges.map(range => if is_zero {
      range.zero_tolerance * range.scale
    } else {
      range.scale_tolerance
    })

    var tightest = F64.infinity()
    for i, tolerance in tolerances {
      if @groups[i] == group { tightest = min(tightest, tolerance) }
    }

    if tightest == 0.0 { continue }  // A range that can't move holds the others in place.
    var together = List.filled(@errors.means.size, 0.0)
    for i, tolerance in tolerances {
      if @groups[i] == group {
        together[2 * i + if is_zero { 1 } else { 0 }] = tightest / tolerance
      }
    }

    @errors.center(together)
  }
}

// Says how much each error raises the new range's value above the old one's, at a signal that's the
// finer range's described value.
//
// The weights' proportions come from the description alone, with one signal for both ranges. So
// moving all the scales or all the zeros together has a weight of exactly 0, and the filter never
// does it. If they depended on what has been learned, each correction would leak into such a move.
fn Learner.weights(self, comparison: Comparison, signal: F64, ranges: [Range]) -> List<F64> {
  require comparison.before.range < ranges.size, comparison.after.range < ranges.size
  require @calibrations.size == ranges.size

  claim result.size == @errors.means.size

  finer_gain = @gain(min(comparison.before.range, comparison.after.range), ranges)
  var weights = List.filled(@errors.means.size, 0.0), squares = 0.0, learned_squares = 0.0
  for (index, sign) in [(comparison.before.range, -1.0), (comparison.after.range, 1.0)] {
    range = ranges[index]
    by_scale = sign * range.scale_tolerance * signal
    by_zero = -sign * range.zero_tolerance * range.scale
    weights[2 * index] = by_scale
    weights[2 * index + 1] = by_zero

    gain = @gain(index, ranges)
    squares += by_scale * by_scale + by_zero * by_zero
    learned_squares += by_scale * by_scale * finer_gain / gain + by_zero * by_zero * gain
  }

  // What has been learned only sets their overall size, so that a large mismatch isn't overshot.
  if squares == 0.0 { weights } else { weights.map(weight => weight * (learned_squares / squares)) }
}

// A range's learned scale, as a multiple of its described one.
fn Learner.gain(self, index: Size, ranges: [Range]) -> F64 {
  require index < ranges.size, index < @calibrations.size

  @calibrations[index].scale / ranges[index].scale
}

fn described_value(level: Level, ranges: [Range]) -> F64 {
  require level.range < ranges.size

  (level.raw - ranges[level.range].zero) * ranges[level.range].scale
}

fn Learner.value(self, level: Level) -> F64 {
  require level.range < @calibrations.size

  @calibrations[level.range].value(level.raw)
}

// Whether errors that are within the two ranges' tolerances could explain a comparison.
fn is_plausible(comparison: Comparison, ranges: [Range]) -> Bool {
  require comparison.before.range < ranges.size, comparison.after.range < ranges.size

  var difference = 0.0, allowed = outlier_limit * comparison.variance.sqrt()
  for (level, sign) in [(comparison.before, -1.0), (comparison.after, 1.0)] {
    range = ranges[level.range]
    value = described_value(level, ranges)
    zero_error = range.zero_tolerance * range.scale
    difference += sign * value
    allowed += zero_error + (value.abs() + zero_error) * range.scale_tolerance
  }

  difference.abs() <= allowed
}

// The errors are in tolerances. The clamps take off what rounding has left over the limits.
fn Calibration.set_errors(edit self, scale_error: F64, zero_error: F64, range: Range) {
  claim is_within_tolerance(self, range) and @comparisons == old @comparisons

  scale_leeway = range.scale * range.scale_tolerance
  scale = range.scale + scale_error * scale_leeway
  zero = range.zero + zero_error * range.zero_tolerance
  if scale.is_nan() or zero.is_nan() { panic("every variance is positive and finite") }
  @scale = scale.clamp(range.scale - scale_leeway, range.scale + scale_leeway)
  @zero = zero.clamp(range.zero - range.zero_tolerance, range.zero + range.zero_tolerance)
}

fn Calibration.is_allowed_by(self, range: Range) -> Bool {
  scale_leeway = range.scale * range.scale_tolerance
  range.scale - scale_leeway <= @scale <= range.scale + scale_leeway
    and range.zero - range.zero_tolerance <= @zero <= range.zero + range.zero_tolerance
}

// The last part says that a range isn't linked to any other until it has been compared.
pub spec fn Learner.is_sound(self, ranges: [Range]) -> Bool {
  @is_within_tolerances(ranges)
    and @leaves_uncompared_alone(ranges)
    and @keeps_a_true_description(ranges)
    and every i in 0..ranges.size {
      @has_compared(i)
        or every other in 0..ranges.size { other == i or @groups[other] != @groups[i] }
    }
}

// Whether each range that was never in a comparison is exactly as described.
spec fn Learner.leaves_uncompared_alone(self, ranges: [Range]) -> Bool {
  every i in 0..ranges.size { @has_compared(i) or @is_as_described(i, ranges) }
}

// Whether all the ranges are exactly as described, if they began so and rounding explains every
// comparison.
spec fn Learner.keeps_a_true_description(self, ranges: [Range]) -> Bool {
  began_as_described = every i, first in @inherited {
    ranges.get(i) is some(range) and first.scale == range.scale and first.zero == range.zero
  }

  if began_as_described
      and every comparison in @compared { is_within_rounding(comparison, ranges) } {
    every i in 0..ranges.size { @is_as_described(i, ranges) }
  }
}

// Whether a range was in a comparison, in this run or an earlier one, and its calibration counts
// one.
spec fn Learner.has_compared(self, index: Int) -> Bool {
  @calibrations.get(index) is some(learned)
    and learned.comparisons > 0
    and ((@inherited.get(index) is some(first) and first.comparisons > 0)
      or any comparison in @compared {
        comparison.before.range == index or comparison.after.range == index
      })
}

spec fn Learner.is_as_described(self, index: Int, ranges: [Range]) -> Bool {
  @calibrations.get(index) is some(learned)
    and ranges.get(index) is some(range)
    and learned.scale == range.scale
    and learned.zero == range.zero
}

spec fn is_within_rounding(comparison: Comparison, ranges: [Range]) -> Bool {
  first = ranges.get(comparison.before.range) else return false
  second = ranges.get(comparison.after.range) else return false
  difference = (comparison.before.raw - first.zero) * first.scale
    - (comparison.after.raw - second.zero) * second.scale
  difference.abs() <= 0.5 * first.scale + 0.5 * second.scale
}

spec fn Learner.is_within_tolerances(self, ranges: [Range]) -> Bool {
  @calibrations.size == ranges.size
    and every i in 0..ranges.size { is_within_tolerance(@calibrations[i], ranges[i]) }
}

pub spec fn is_within_tolerance(calibration: Calibration, range: Range) -> Bool {
  // A tolerance of 0 means that it never moves.
  claim if result and range.scale_tolerance == 0.0 { calibration.scale == range.scale }
  claim if result and range.zero_tolerance == 0.0 { calibration.zero == range.zero }

  scale_leeway = range.scale * range.scale_tolerance
  range.scale - scale_leeway <= calibration.scale <= range.scale + scale_leeway
    and range.zero - range.zero_tolerance <= calibration.zero <= range.zero + range.zero_tolerance
}
