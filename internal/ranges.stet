// Describes the hardware's ranges, and says what a raw reading means on one of them.

part marks, rest, room

// Up to this size, a float's rounding is far smaller than one count.
const max_count = 1 << 48

pub type Count = Int where -max_count <= it <= max_count

// These are the limits of the SI prefixes. Within them, no value or variance overflows a float.
pub type Scale = F64 where 1e-30 <= it <= 1e30

pub type Zero = F64 where -F64(max_count) <= it <= F64(max_count)

// A reading, a limit or a mark, in counts. The bounds leave room for the rounding of a mark.
type Position = F64 where -4.0 * F64(max_count) <= it <= 4.0 * F64(max_count)

pub type SettlingTime = Duration where it >= 0s
pub type Fraction = F64 where 0.0 <= it < 1.0
pub type Counts = F64 where 0.0 <= it <= F64(max_count)

// One of the hardware's ranges. A raw reading stands for the value (raw - zero) * scale.
pub data Range {
  // Common units for each count.
  scale: Scale,
  // The raw reading when there's no signal.
  zero: Zero = 0.0,
  // A reading at or beyond either limit is clipped, so a 12-bit converter has 0 and 4095.
  low_limit: Count,
  high_limit: Count,
  // How long readings are unreliable after a switch to this range.
  settling: SettlingTime,
  // How far the true scale may be from `scale`, so that 0.02 is 2% either way.
  scale_tolerance: Fraction = 0.02,
  // How many counts the true zero may be from `zero`.
  zero_tolerance: Counts = 2.0,
  // How many counts a steady signal's readings may span. Runs that span more aren't learned from.
  noise: Counts = 8.0,
}

// The settings that decide whether a signal fits a range. `Settings` says what each one means.
pub data FitSettings {
  headroom: Fraction,
  is_never_negative: Bool = false,
  widen_at: Share? = none,
}

// Why a list of ranges was refused. A number is a range's position in the list.
pub type BadRanges =
  | empty
  | no_room_between_limits(Size)
  | not_wider_than_previous(Size)
  | never_selected(Size)
  | missed_in_the_dark(Size)
  | never_at_rest(Size)

pub BadRanges is Shown {
  fn text(self) -> Text {
    match self {
      :empty => "there has to be at least one range"
      :no_room_between_limits(index) => "range {index} has no readings between its limits"
      :not_wider_than_previous(index) =>
        "range {index} needs a larger scale and a higher top than the range before it"
      :never_selected(index) =>
        "no reading on range {index + 1} is sure to fit range {index}: check their tolerances"
      :missed_in_the_dark(index) =>
        "darkness could stay off range {index}, which is the finest that reaches down to zero"
      :never_at_rest(index) =>
        "a steady signal could keep being sent to range {index}, and clipping at its bottom"
    }
  }
}

// Refuses a list unless it has usable ranges, in order from the narrowest to the widest.
pub fn check_ranges(ranges: [Range], fit: FitSettings) fails BadRanges {
  if ranges.is_empty() { fail :empty }
  for index, range in ranges {
    if range.high_limit - range.low_limit < 2 { fail :no_room_between_limits(index) }
    if index == 0 { continue }
    previous = ranges[index - 1]
    if not range.is_wider_than(previous) { fail :not_wider_than_previous(index) }

    // Otherwise the selector would stay on the wider range forever, with no sign of why.
    if not is_reachable(ranges, index - 1, fit) { fail :never_selected(index - 1) }
  }
}

// Returns the finest range that has room for a reading on a wider one.
pub fn finest_with_room(ranges: [Range], raw: Int, taken_on: Size, fit: FitSettings) -> Size? {
  require taken_on < ranges.size

  for target in 0..taken_on {
    if has_room(ranges, target, raw, taken_on, fit) { return target }
  }

  none
}

// Whether the signal behind a reading is sure to stay inside a narrower range's limits and marks.
// It runs for each range at each reading, so it's inlined.
pub inline fn has_room(
  ranges: [Range],
  target: Size,
  raw: Int,
  taken_on: Size,
  fit: FitSettings,
) -> Bool {
  require target < taken_on < ranges.size

  ranges[target].has_room_for(raw, ranges[taken_on], fit)
    and (fit.widen_at is none or is_short_of_marks(ranges, target, raw, taken_on, fit))
}

pub fn Range.clips(self, raw: Int) -> Bool { raw <= @low_limit or raw >= @high_limit }

// The value of a reading by the user's description, before any calibration.
pub fn Range.nominal_value(self, raw: Int) -> F64 { (F64(raw) - @zero) * @scale }

// The greatest signal that could give this reading, whichever way the hardware rounds.
fn Range.greatest_signal(self, raw: Position) -> F64 {
  claim -1e50 <= (raw - @zero) * @scale <= result <= 1e50

  raised((raw - @zero + (@zero_tolerance + 1.0)) * @scale, @scale_tolerance)
}

fn Range.least_signal(self, raw: Position) -> F64 {
  claim -1e50 <= result <= (raw - @zero) * @scale <= 1e50

  lowered((raw - @zero - (@zero_tolerance + 1.0)) * @scale, @scale_tolerance)
}

fn raised(signal: F64, by: Fraction) -> F64 {
  claim if signal.abs() <= 1e50 { result >= signal }

  signal + signal.abs() * by
}

fn lowered(signal: F64, by: Fraction) -> F64 {
  claim if signal.abs() <= 1e50 { result <= signal }

  signal - signal.abs() * by
}

// Whether this range can't be relied on to measure anything below zero, as with a light sensor.
fn Range.is_one_sided(self) -> Bool { F64(@low_limit) >= @zero - @zero_tolerance - 1.0 }

// Whether the signal is never too low for this range, so that only noise reaches its bottom.
pub fn Range.covers_bottom(self, is_never_negative: Bool) -> Bool {
  is_never_negative and F64(@low_limit) <= @zero
}

// Whether this range can measure signals that are too low for the other. The ranges of a one-sided
// sensor all end near zero, and there a difference that's within the tolerances doesn't count.
pub fn Range.reaches_below(self, other: Range) -> Bool {
  spec is_lower =
    (F64(@low_limit) - @zero) * @scale < (F64(other.low_limit) - other.zero) * other.scale

  claim if result { is_lower }
  claim if is_lower and F64(@low_limit) < @zero - @zero_tolerance - 1.0 { result }

  bottom = if @is_one_sided() {
    @greatest_signal(F64(@low_limit))
  } else {
    @nominal_value(@low_limit)
  }

  bottom < other.nominal_value(other.low_limit)
}

// Whether this range is one-sided, and can't tell a narrower one's bottom from its own.
fn Range.shares_bottom_with(self, narrower: Range) -> Bool {
  @is_one_sided() and not @reaches_below(narrower)
}

// Whether moving from the other range to this wider one could end the clipping of a reading.
pub fn Range.relieves(self, other: Range, raw: Int, is_never_negative: Bool) -> Bool {
  raw >= other.high_limit or (not other.covers_bottom(is_never_negative) and @reaches_below(other))
}

// Whether the signal behind a reading on another range is sure to fit in this one, even if it grows
// by the headroom. This goes by the worst case of both ranges' tolerances, and not by what has been
// learned, so that a bad calibration can never cause clipping.
internal fn Range.has_room_for(self, raw: Int, taken_on: Range, fit: FitSettings) -> Bool {
  spec is_only_top_judged = fit.is_never_negative and F64(@low_limit) <= @zero

  // The reading's value is inside this range, unless it's under the bottom of a one-sided sensor,
  // or is only noise there. `room_is_real` adds the headroom and the tolerances.
  claim if result { raw < taken_on.high_limit }
  claim if result {
    taken_on.nominal_value(max(raw, taken_on.low_limit)) < @nominal_value(@high_limit)
  }

  claim if result and F64(taken_on.low_limit) < taken_on.zero - taken_on.zero_tolerance - 1.0 {
    is_only_top_judged
      or (raw > taken_on.low_limit and taken_on.nominal_value(raw) > @nominal_value(@low_limit))
  }

  // However faint a signal that's never negative, only the top can keep it off such a range.
  claim if is_only_top_judged and raw < taken_on.high_limit {
    result == @has_room_above(max(raw, taken_on.low_limit), taken_on, fit.headroom)
  }

  if raw >= taken_on.high_limit { return false }
  if not @has_room_above(max(raw, taken_on.low_limit), taken_on, fit.headroom) { return false }
  if @covers_bottom(fit.is_never_negative) { return true }

  // Without this, a faint signal would keep a one-sided sensor on a range that reads it as 0.
  if taken_on.shares_bottom_with(self) { return true }

  raw > taken_on.low_limit and @stays_over(F64(@low_limit), raw, taken_on, fit.headroom)
}

fn Range.has_room_above(self, raw: Count, taken_on: Range, headroom: Fraction) -> Bool {
  @stays_under(F64(@high_limit), raw, taken_on, headroom)
}

// Whether the signal behind a reading on another range is sure to be under a position on this one.
fn Range.stays_under(self, top: Position, raw: Count, taken_on: Range, headroom: Fraction) -> Bool {
  raised(taken_on.greatest_signal(F64(raw)), headroom) < @least_signal(top)
}

fn Range.stays_over(
  self,
  bottom: Position,
  raw: Count,
  taken_on: Range,
  headroom: Fraction,
) -> Bool {
  lowered(taken_on.least_signal(F64(raw)), headroom) > @greatest_signal(bottom)
}

// Whether a range has room for any reading on the next wider one. The highest reading that's under
// its top is the furthest from its bottom, so only that one has to be tried.
fn is_reachable(ranges: [Range], target: Size, fit: FitSettings) -> Bool {
  require target + 1 < ranges.size

  (narrow, wider) = (ranges[target], ranges[target + 1])
  raw = highest_under_top(narrow, wider, fit)

  // If only noise under the wider range's zero fits, a faint signal would stay on that range.
  if narrow.covers_bottom(fit.is_never_negative) and F64(raw) + 0.5 <= wider.zero { return false }

  // A reading that's at the wider range's own mark leads away from this one.
  has_room(ranges, target, raw, target + 1, fit)
    and not is_at_bottom_mark(ranges, target + 1, raw, fit)
}

// Returns the highest reading on the wider range that's sure to be under the narrow one's top and
// its mark, or the low limit if there's none.
fn highest_under_top(narrow: Range, wider: Range, fit: FitSettings) -> Count {
  last_of(wider.low_limit, wider.high_limit, raw => {
    narrow.has_room_above(raw, wider, fit.headroom) and narrow.stays_under_mark(raw, wider, fit)
  })
}

// Returns the last reading between two others that passes a test, or `from` if none does. Those
// that pass have to come first.
fn last_of(from: Count, to: Count, passes: fn(Count) -> Bool) -> Count {
  var low = from, high = to
  while high - low > 1 {
    decreases high - low

    middle = low + (high - low) / 2
    if passes(middle) { low = middle } else { high = middle }
  }

  low
}

fn Range.is_wider_than(self, other: Range) -> Bool {
  @scale > other.scale and @nominal_value(@high_limit) > other.nominal_value(other.high_limit)
}
