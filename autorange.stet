// Chooses the measuring range that gives the finest reading without clipping, and learns the small
// mismatches between ranges so that values join up smoothly.
//
// The package never touches the hardware or a clock. A range is named by its position in the list
// that the selector was made with, and a time is a Duration since any moment that the caller likes.

pub module

must only panic explicitly

import ./internal/ranges as hardware { check_ranges }
import ./internal/timeline { Switch, Timeline, is_in_force }

pub type Range = hardware.Range
pub type Scale = hardware.Scale
pub type Zero = hardware.Zero
pub type Count = hardware.Count
pub type SettlingTime = hardware.SettlingTime
pub type Fraction = hardware.Fraction
pub type Counts = hardware.Counts
pub type BadRanges = hardware.BadRanges
pub type Refusal = timeline.Refusal

// A reading that's both unsettled and at a limit is `settling`, since it doesn't even show that the
// signal is out of range.
pub type Status = valid | settling | clipped

// The value is in common units. It only measures the signal if the status is `valid`.
pub data Reading { value: F64, status: Status, range: Size }

// Where to go upon clipping. `next` keeps the most detail, and `widest` gets a valid reading
// soonest after a large step.
pub type Widening = next | widest

pub data Settings { widening: Widening = :next }

pub type Selector {
  ranges: List<Range>,
  settings: Settings,
  timeline: Timeline,
  // The range that the hardware should be switched to, or none if it should stay where it is. A
  // new selector asks for the widest, since it knows nothing about the hardware or the signal.
  pub readonly requested: Size?,
}
  claim @timeline.range_count == @ranges.size
  claim if @requested is some(range) { range < @ranges.size }

// The ranges go from the narrowest to the widest.
pub fn Selector.new(take ranges: List<Range>, settings: Settings) -> Selector fails BadRanges {
  check_ranges(ranges)
  Selector { timeline: Timeline.new(ranges.size), requested: ranges.size - 1, ranges, settings }
}

// Reports that the hardware changed range, whether or not the selector asked for it. Call this
// before passing in any reading that was taken after the change. Older readings may still follow.
pub fn Selector.switched(edit self, range: Int, at: Duration) fails Refusal {
  claim if succeeds {
    @switches() == (old self).switches() + [Switch { range, at }]
  }

  claim if fails { identical(self, old self) }

  @timeline.add_switch(range, at)
  @requested = none
}

// Takes a raw reading and the time when it was taken. Readings have to come in order of time.
pub fn Selector.read(edit self, raw: Int, at: Duration) -> Reading fails Refusal {
  claim succeeds == (old @timeline.is_current(at) and any switch in @switches() { switch.at <= at })
  claim if fails { identical(self, old self) }
  claim @switches() == (old self).switches() and identical(@ranges, old @ranges)

  // It's scaled by the range in force, and is valid exactly when it's settled and within limits.
  claim if succeeds {
    @timeline.in_force is some(switch)
      and is_in_force(switch, @switches(), at)
      and result.range == switch.range
      and identical(
        result.value,
        (F64(raw) - @ranges[switch.range].zero) * @ranges[switch.range].scale,
      )
      and result.status
        == status_by_rule(@ranges[switch.range], raw, at.micros() - switch.at.micros())
  }

  // Clipping leads to a request for a wider range, if one would help.
  claim if succeeds and result.status == :clipped and @timeline.is_caught_up() {
    if @ranges[result.range + 1..].any(wider => wider.relieves(@ranges[result.range], raw)) {
      @requested is some(wider) and wider > result.range
    }
  }

  switch = @timeline.advance(at)
  range = @ranges[switch.range]
  status: Status = if not switch.has_settled(range.settling, at) {
    :settling
  } else if range.clips(raw) {
    :clipped
  } else {
    :valid
  }

  // A reading from before the last switch says nothing about the range that the hardware is on now.
  if status == :clipped and @timeline.is_caught_up() {
    @requested = wider_range(@ranges, switch.range, raw, @settings.widening) else @requested
  }

  Reading { value: range.nominal_value(raw), status, range: switch.range }
}

// Returns the range to go to after a clipped reading, or none if no wider one would help.
fn wider_range(ranges: [Range], current: Size, raw: Int, widening: Widening) -> Size? {
  require current < ranges.size

  wider = ranges[current + 1..]
  found = match widening {
    :next => wider.find_where(range => range.relieves(ranges[current], raw))
    :widest => wider.find_last_where(range => range.relieves(ranges[current], raw))
  }

  current + 1 + try found
}

// The claims above are written in terms of these definitions, which are never compiled.

spec fn Selector.switches(self) -> [Switch] { @timeline.history() }

spec fn status_by_rule(range: Range, raw: Int, micros_since_switch: Int) -> Status {
  if micros_since_switch <= 0 or micros_since_switch < range.settling.micros() { return :settling }
  if range.low_limit < raw < range.high_limit { :valid } else { :clipped }
}
