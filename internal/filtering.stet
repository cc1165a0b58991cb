// Passes a comparison to the filter, and makes the calibrations from what it then estimates.

part of learning

// Returns false if the filter finds the step to be a stray one. It's confirmed if it agrees with an
// earlier stray, and borne out if it shows no mismatch between ranges that are as described.
fn Learner.measure(
  edit self,
  step: Step,
  is_confirmed: Bool,
  is_borne_out: Bool,
  held: [Step],
  ranges: [Range],
) -> Bool {
  proved require step.comparison.is_among(ranges.size) and @is_sound(ranges)
  proved require every matched in held { matched.comparison.is_among(ranges.size) }
  proved require @compared.last() is some(last) and identical(last, step.comparison)
  proved require if is_within_rounding(step.comparison, ranges)
      and @is_as_described(step.comparison.before.range, ranges)
      and @is_as_described(step.comparison.after.range, ranges) {
    is_borne_out
  }

  claim @is_sound(ranges) and identical(@compared, old @compared)

  Step { comparison, signal, .. } = step
  Comparison { before, after, variance, .. } = comparison
  known_signal = @signal_near(signal, variance)
  weights = weights_of(comparison, known_signal else signal, @calibrations, ranges)
  surprise = if is_borne_out { 0.0 } else { @difference_in(comparison) }
  doubt = if is_borne_out { comparison.variance_of_agreement() } else { variance }

  (group, joining) = (@groups[before.range], @groups[after.range])
  groups = @groups.map(other => if other == joining { group } else { other })
  is_linked = List.filled_by(@errors.means.size, i => groups[i / 2] == group)
  if is_confirmed {
    @errors.make_room_for(weights, surprise, @untouched_by(comparison, ranges))
  }

  if not @errors.measure(weights, surprise, doubt, is_linked) { return false }

  if known_signal is none { @signals[comparison.pair()] = signal }

  @groups = groups
  @center(group, ranges)
  if not is_borne_out {
    @recalibrate(group, ranges)
    @restore(held, group, ranges)
  }

  // A signal that can't be told from 0 says nothing about the scales.
  if signal.abs() > same_signal_limit * variance.sqrt() {
    @matches.record(step, left: @step_of(comparison, ranges))
  }

  @calibrations[before.range].comparisons += 1
  @calibrations[after.range].comparisons += 1
  true
}

// The weights of the matches that a change in two ranges casts no doubt on. They're of two others,
// which have shown no sign of a change themselves.
fn Learner.untouched_by(self, changed: Comparison, ranges: [Range]) -> List<List<F64>> {
  require @calibrations.size == ranges.size

  claim every weights in result { weights.size == @errors.means.size }

  suspects = [changed.before.range, changed.after.range]
  var found = List<List<F64>>()
  for matched in @matches.all() {
    pair = matched.comparison.pair()
    if suspects.has(pair.0) or suspects.has(pair.1) or @strays.has_unchecked(pair) { continue }
    found.push(weights_of(matched.comparison, matched.signal, @calibrations, ranges))
  }

  found
}

// Each pass leaves a share of the change that's about the size of the ranges' mismatch.
const max_passes = 16

// Brings some steps in a group back to the sizes that they were. The filter is linear, so that
// takes a few passes.
fn Learner.restore(edit self, held: [Step], group: Size, ranges: [Range]) {
  proved require every matched in held { matched.comparison.is_among(ranges.size) }
  proved require @is_within_tolerances(ranges)

  claim @is_within_tolerances(ranges)
  claim every i, calibration in @calibrations {
    calibration.comparisons == (old @calibrations)[i].comparisons
      and (@groups[i] == group or identical(calibration, (old @calibrations)[i]))
  }

  for _ in 0..max_passes {
    if held.all(matched => @keeps(matched)) { return }
    @errors.apply(held.map(matched => {
      Step { comparison, signal, size, .. } = matched
      widening = Comparison { ..comparison, before: comparison.finer(), after: comparison.wider() }
      Change {
        weights: weights_of(widening, signal, @calibrations, ranges),
        amount: size - @mismatch_at(comparison),
      }
    }))

    @center(group, ranges)
    @recalibrate(group, ranges)
  }
}

// Makes a group's calibrations from its errors, and leaves the other ranges alone.
fn Learner.recalibrate(edit self, group: Size, ranges: [Range]) {
  proved require @is_within_tolerances(ranges)

  claim @is_within_tolerances(ranges)
  claim every i, calibration in @calibrations {
    calibration.comparisons == (old @calibrations)[i].comparisons
      and (@groups[i] == group or identical(calibration, (old @calibrations)[i]))
  }

  for i, edit calibration in @calibrations {
    if @groups[i] == group {
      calibration.set_errors(@errors.means[2 * i], @errors.means[2 * i + 1], ranges[i])
    }
  }
}

// When several ranges are held at their tolerances, the rest of their group can be moved further
// than they need be. No comparison would undo that, so this moves them all back if there's room.
fn Learner.center(edit self, group: Size, ranges: [Range]) {
  require @calibrations.size == ranges.size

  claim identical(@calibrations, old @calibrations)

  for is_zero in [false, true] {
    tolerances = ranges.map(range => if is_zero {
      range.zero_tolerance * range.scale
    } else {
      range.scale_tolerance
    })

    var tightest = F64.infinity()
    for i, tolerance in tolerances {
      if @groups[i] == group { tightest = min(tightest, tolerance) }
    }

    if tightest == 0.0 { continue }  // A range that can't move holds the others in place.
    var together = List.filled(@errors.means.size, 0.0)
    for i, tolerance in tolerances {
      if @groups[i] == group {
        together[2 * i + if is_zero { 1 } else { 0 }] = tightest / tolerance
      }
    }

    @errors.center(together)
  }
}
