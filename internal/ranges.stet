// Describes the hardware's ranges, and says what a raw reading means on one of them.

part marks, refusing, room, widening

// Up to this size, a float's rounding is far smaller than one count.
const max_count = 1 << 48

pub type Count = Int where -max_count <= it <= max_count

// These are the limits of the SI prefixes. Within them, no value or variance overflows a float.
pub type Scale = F64 where 1e-30 <= it <= 1e30

pub type Zero = F64 where -F64(max_count) <= it <= F64(max_count)

// A reading, a limit or a mark, in counts. The bounds leave room for the rounding of a mark.
type Position = F64 where -4.0 * F64(max_count) <= it <= 4.0 * F64(max_count)

pub type SettlingTime = Duration where it >= 0s
pub type Fraction = F64 where 0.0 <= it < 1.0
pub type Counts = F64 where 0.0 <= it <= F64(max_count)

// One of the hardware's ranges. A raw reading stands for the value (raw - zero) * scale.
pub data Range {
  // Common units for each count.
  scale: Scale,
  // The raw reading when there's no signal.
  zero: Zero = 0.0,
  // A reading at or beyond either limit is clipped, so a 12-bit converter has 0 and 4095.
  low_limit: Count,
  high_limit: Count,
  // How long readings are unreliable after a switch to this range.
  settling: SettlingTime,
  // How far the true scale may be from `scale`, so that 0.02 is 2% either way.
  scale_tolerance: Fraction = 0.02,
  // How many counts the true zero may be from `zero`.
  zero_tolerance: Counts = 2.0,
  // How many counts a steady signal's readings may span. Runs that span more aren't learned from.
  noise: Counts = 8.0,
}

// The settings that decide whether a signal fits a range. `Settings` says what each one means.
pub data FitSettings {
  headroom: Fraction,
  is_never_negative: Bool = false,
  widen_at: Share? = none,
}

// Returns the finest range that has room for a reading on a wider one.
fn finest_with_room(ranges: [Range], raw: Int, taken_on: Size, fit: FitSettings) -> Size? {
  require taken_on < ranges.size

  for target in 0..taken_on {
    if has_room(ranges, target, raw, taken_on, fit) { return target }
  }

  none
}

// Whether the signal behind a reading is sure to stay inside a narrower range's limits and marks.
// It runs for each range at each reading, so it's inlined.
pub inline fn has_room(
  ranges: [Range],
  target: Size,
  raw: Int,
  taken_on: Size,
  fit: FitSettings,
) -> Bool {
  require target < taken_on < ranges.size

  ranges[target].has_room_for(raw, ranges[taken_on], fit)
    and (fit.widen_at is none or is_short_of_marks(ranges, target, raw, taken_on, fit))
}

pub fn Range.clips(self, raw: Int) -> Bool { raw <= @low_limit or raw >= @high_limit }

// The value of a reading by the user's description, before any calibration.
internal fn Range.described_value(self, raw: F64) -> F64 { (raw - @zero) * @scale }

// The greatest signal that could give this reading, whichever way the hardware rounds.
fn Range.greatest_signal(self, raw: Position) -> F64 {
  claim -1e50 <= (raw - @zero) * @scale <= result <= 1e50

  raised((raw - @zero + (@zero_tolerance + 1.0)) * @scale, @scale_tolerance)
}

fn Range.least_signal(self, raw: Position) -> F64 {
  claim -1e50 <= result <= (raw - @zero) * @scale <= 1e50

  lowered((raw - @zero - (@zero_tolerance + 1.0)) * @scale, @scale_tolerance)
}

fn raised(signal: F64, by: Fraction) -> F64 {
  claim if signal.abs() <= 1e50 { result >= signal }

  signal + signal.abs() * by
}

fn lowered(signal: F64, by: Fraction) -> F64 {
  claim if signal.abs() <= 1e50 { result <= signal }

  signal - signal.abs() * by
}

// Whether this range can't be relied on to measure anything below zero, as with a light sensor.
fn Range.is_one_sided(self) -> Bool { F64(@low_limit) >= @zero - @zero_tolerance - 1.0 }

// Whether the signal is never too low for this range, so that only noise reaches its bottom.
fn Range.covers_bottom(self, is_never_negative: Bool) -> Bool {
  is_never_negative and F64(@low_limit) <= @zero
}

// Whether this range can measure signals that are too low for the other. The ranges of a one-sided
// sensor all end near zero, and there a difference that's within the tolerances doesn't count.
fn Range.reaches_below(self, other: Range) -> Bool {
  spec is_lower =
    (F64(@low_limit) - @zero) * @scale < (F64(other.low_limit) - other.zero) * other.scale

  claim if result { is_lower }
  claim if is_lower and F64(@low_limit) < @zero - @zero_tolerance - 1.0 { result }

  bottom = if @is_one_sided() {
    @greatest_signal(F64(@low_limit))
  } else {
    @described_value(F64(@low_limit))
  }

  bottom < other.described_value(F64(other.low_limit))
}

// Whether this range is one-sided, and can't tell a narrower one's bottom from its own.
fn Range.shares_bottom_with(self, narrower: Range) -> Bool {
  @is_one_sided() and not @reaches_below(narrower)
}

// Whether the signal behind a reading on another range is sure to fit in this one, even if it grows
// by the headroom. This goes by the worst case of both ranges' tolerances, and not by what has been
// learned, so that a bad calibration can never cause clipping.
internal fn Range.has_room_for(self, raw: Int, taken_on: Range, fit: FitSettings) -> Bool {
  spec is_only_top_judged = fit.is_never_negative and F64(@low_limit) <= @zero

  // The reading's value is inside this range, unless it's under the bottom of a one-sided sensor,
  // or is only noise there. `room_is_real` adds the headroom and the tolerances.
  claim if result { raw < taken_on.high_limit }
  claim if result {
    taken_on.described_value(F64(max(raw, taken_on.low_limit))) < @described_value(F64(@high_limit))
  }

  claim if result and F64(taken_on.low_limit) < taken_on.zero - taken_on.zero_tolerance - 1.0 {
    is_only_top_judged
      or (raw > taken_on.low_limit
        and taken_on.described_value(F64(raw)) > @described_value(F64(@low_limit)))
  }

  // However faint a signal that's never negative, only the top can keep it off such a range.
  claim if is_only_top_judged and raw < taken_on.high_limit {
    result == @has_room_above(max(raw, taken_on.low_limit), taken_on, fit.headroom)
  }

  if raw >= taken_on.high_limit { return false }
  if not @has_room_above(max(raw, taken_on.low_limit), taken_on, fit.headroom) { return false }
  if @covers_bottom(fit.is_never_negative) { return true }

  // Without this, a faint signal would keep a one-sided sensor on a range that reads it as 0.
  if taken_on.shares_bottom_with(self) { return true }

  raw > taken_on.low_limit and @stays_over(F64(@low_limit), raw, taken_on, fit.headroom)
}

fn Range.has_room_above(self, raw: Count, taken_on: Range, headroom: Fraction) -> Bool {
  @stays_under(F64(@high_limit), raw, taken_on, headroom)
}

// Whether the signal behind a reading on another range is sure to be under a position on this one.
fn Range.stays_under(self, top: Position, raw: Count, taken_on: Range, headroom: Fraction) -> Bool {
  raised(taken_on.greatest_signal(F64(raw)), headroom) < @least_signal(top)
}

fn Range.stays_over(
  self,
  bottom: Position,
  raw: Count,
  taken_on: Range,
  headroom: Fraction,
) -> Bool {
  lowered(taken_on.least_signal(F64(raw)), headroom) > @greatest_signal(bottom)
}
