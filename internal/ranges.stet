// Describes the hardware's ranges, and says what a raw reading means on one of them.

// Up to this size, a float's rounding is far smaller than one count.
const max_count = 1 << 48

pub type Count = Int where -max_count <= it <= max_count

// These are the limits of the SI prefixes. Within them, no value or variance overflows a float.
pub type Scale = F64 where 1e-30 <= it <= 1e30

pub type Zero = F64 where -F64(max_count) <= it <= F64(max_count)
pub type SettlingTime = Duration where it >= 0s

// One of the hardware's ranges. A raw reading stands for the value (raw - zero) * scale.
pub data Range {
  // Common units for each count.
  scale: Scale,
  // The raw reading when there's no signal.
  zero: Zero = 0.0,
  // A reading at or beyond either limit is clipped, so a 12-bit converter has 0 and 4095.
  low_limit: Count,
  high_limit: Count,
  // How long readings are unreliable after a switch to this range.
  settling: SettlingTime,
}

// Why a list of ranges was refused. A number is a range's position in the list.
pub type BadRanges = empty | no_room_between_limits(Int) | not_wider_than_previous(Int)

pub BadRanges is Shown {
  fn text(self) -> Text {
    match self {
      :empty => "there has to be at least one range"
      :no_room_between_limits(index) => "range {index} has no readings between its limits"
      :not_wider_than_previous(index) =>
        "range {index} needs a larger scale and a higher top than the range before it"
    }
  }
}

// Refuses a list unless it has usable ranges, in order from the narrowest to the widest.
pub fn check_ranges(ranges: [Range]) fails BadRanges {
  if ranges.is_empty() { fail :empty }
  for index, range in ranges {
    if range.high_limit - range.low_limit < 2 { fail :no_room_between_limits(index) }
    if index > 0 and not range.is_wider_than(ranges[index - 1]) {
      fail :not_wider_than_previous(index)
    }
  }
}

pub fn Range.clips(self, raw: Int) -> Bool { raw <= @low_limit or raw >= @high_limit }

// The value of a reading by the user's description, before any calibration.
pub fn Range.nominal_value(self, raw: Int) -> F64 { (F64(raw) - @zero) * @scale }

fn Range.is_wider_than(self, other: Range) -> Bool {
  @scale > other.scale and @nominal_value(@high_limit) > other.nominal_value(other.high_limit)
}
