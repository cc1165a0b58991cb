// Remembers the comparisons that were ignored for contradicting what has been learned, until a
// later one shows whether the hardware really changed, or the signal only stepped during a switch.

import bytes { Bytes }
import ./calibration { Calibration }
import ./estimate { outlier_limit }
import ./matches { Step }

// Its step is worked out from its levels each time, since the calibrations may have moved.
data Stray {
  finer_raw: F64,
  wider_raw: F64,
  signal: F64,
  // Whether it has had its check, and only a change in the zeros could still make it right.
  needs_own_level: Bool = false,
}

// A pair is the finer range and the wider. No two of its strays are at the same level.
pub type Strays { waiting: Map<(Size, Size), List<Stray>> = Map() }

pub Strays is Bytes

pub fn Strays.new() -> Strays { Strays {} }

// Records a step that has been through `check`, and was then ignored.
pub fn Strays.add(edit self, step: Step) {
  Step { comparison, signal, .. } = step
  stray = Stray { finer_raw: comparison.finer().raw, wider_raw: comparison.wider().raw, signal }
  @waiting.get_or_insert(comparison.pair(), []).push(stray)
}

pub fn Strays.has_unchecked(self, pair: (Size, Size)) -> Bool {
  @waiting.get(pair) is some(strays) and strays.any(stray => not stray.needs_own_level)
}

pub fn Strays.would_be_checked_by(self, step: Step) -> Bool {
  @waiting.get(step.comparison.pair()) is some(strays)
    and strays.any(stray => stray.is_checked_by(step))
}

// What has been learned of two ranges, and the largest step that a change in their zeros could
// make.
pub data Sides { finer: Calibration, wider: Calibration, most_from_zeros: F64 }

// Returns whether a step agrees with a stray of its own pair, and forgets those that it settles.
pub fn Strays.check(edit self, step: Step, sides: Sides) -> Bool {
  edit strays = @waiting.get(step.comparison.pair()) else return false
  is_confirmed = strays.any(stray => stray.agrees_with(step, sides))
  strays.retain(stray => not stray.is_checked_by(step) or stray.could_differ_by_zeros(step, sides))
  for edit stray in strays {
    if stray.is_checked_by(step) { stray.needs_own_level = true }
  }

  is_confirmed
}

fn Stray.size(self, sides: Sides) -> F64 {
  sides.wider.value(@wider_raw) - sides.finer.value(@finer_raw)
}

fn noise_in(step: Step) -> F64 { outlier_limit * step.comparison.variance.sqrt() }

fn Stray.is_at_level_of(self, step: Step) -> Bool {
  (step.signal - @signal).abs() <= max(0.25 * @signal.abs(), noise_in(step))
}

// A much smaller signal can't show that a stray was wrong. Many of them can make the filter sure of
// a wrong scale, since no converter is linear to a small fraction of a count.
fn Stray.is_checked_by(self, step: Step) -> Bool {
  @is_at_level_of(step) or (not @needs_own_level and step.can_check(@signal))
}

// A change of scale makes the same share of each signal, and one of zero makes the same step.
fn Stray.agrees_with(self, step: Step, sides: Sides) -> Bool {
  if @needs_own_level and not @is_at_level_of(step) { return false }
  (earlier, later, noise) = (@size(sides), step.size, noise_in(step))

  // Steps that are mostly noise would agree by chance, and so would a small signal's nonlinearity.
  least = if @is_checked_by(step) { noise / 2.0 } else { noise }
  if min(earlier.abs(), later.abs()) <= least { return false }

  // The shares are cross-multiplied, since a signal may be 0.
  margin = max(0.25 * later.abs(), noise / 2.0)
  (earlier * step.signal - later * @signal).abs() < margin * @signal.abs()
    or ((earlier - later).abs() < margin and later.abs() <= sides.most_from_zeros + noise)
}

// Whether a change of both scale and zero could have made this stray, and a step at another level.
fn Stray.could_differ_by_zeros(self, step: Step, sides: Sides) -> Bool {
  if @is_at_level_of(step) { return false }
  by_zeros = sides.most_from_zeros * (step.signal - @signal).abs()
  by_noise = noise_in(step) * max(step.signal.abs(), @signal.abs())
  (@size(sides) * step.signal - step.size * @signal).abs() <= by_zeros + by_noise
}
