// Refuses the lists of ranges that are out of order, have one that could never be used, could keep
// darkness off the finest, or could switch forever on a signal that never changes.

part of ranges

// Why a list of ranges was refused. A number is a range's position in the list.
pub type BadRanges =
  | empty
  | no_room_between_limits(Size)
  | not_wider_than_previous(Size)
  | never_selected(Size)
  | missed_in_the_dark(Size)
  | never_at_rest(Size)

pub BadRanges is Shown {
  fn text(self) -> Text {
    match self {
      :empty => "there has to be at least one range"
      :no_room_between_limits(index) => "range {index} has no readings between its limits"
      :not_wider_than_previous(index) =>
        "range {index} needs a larger scale and a higher top than the range before it"
      :never_selected(index) =>
        "no reading on range {index + 1} is sure to fit range {index}: check their tolerances"
      :missed_in_the_dark(index) =>
        "darkness could stay off range {index}, which is the finest that reaches down to zero"
      :never_at_rest(index) =>
        "a steady signal could keep being sent to range {index}, and clipping at its bottom"
    }
  }
}

// Refuses a list that can't be used with these settings.
pub fn check_usable(ranges: [Range], fit: FitSettings, widening: Widening) fails BadRanges {
  check_ranges(ranges, fit)
  check_darkness(ranges, fit, widening)
  check_rest(ranges, fit, widening)
}

// Refuses a list unless it has usable ranges, in order from the narrowest to the widest.
fn check_ranges(ranges: [Range], fit: FitSettings) fails BadRanges {
  if ranges.is_empty() { fail :empty }
  for index, range in ranges {
    if range.high_limit - range.low_limit < 2 { fail :no_room_between_limits(index) }
    if index == 0 { continue }
    previous = ranges[index - 1]
    if not range.is_wider_than(previous) { fail :not_wider_than_previous(index) }

    // Otherwise the selector would stay on the wider range forever, with no sign of why.
    if not is_reachable(ranges, index - 1, fit) { fail :never_selected(index - 1) }
  }
}

fn Range.is_wider_than(self, other: Range) -> Bool {
  @scale > other.scale
    and @described_value(F64(@high_limit)) > other.described_value(F64(other.high_limit))
}

// Whether a range has room for any reading on the next wider one. The highest reading that's under
// its top is the furthest from its bottom, so only that one has to be tried.
fn is_reachable(ranges: [Range], target: Size, fit: FitSettings) -> Bool {
  require target + 1 < ranges.size

  (narrow, wider) = (ranges[target], ranges[target + 1])
  raw = highest_under_top(narrow, wider, fit)

  // If only noise under the wider range's zero fits, a faint signal would stay on that range.
  if narrow.covers_bottom(fit.is_never_negative) and F64(raw) + 0.5 <= wider.zero { return false }

  // A reading that's at the wider range's own mark leads away from this one.
  has_room(ranges, target, raw, target + 1, fit)
    and not is_sent_wider_at_bottom(ranges, target + 1, raw, fit)
}

// Returns the highest reading on the wider range that's sure to be under the narrow one's top and
// its mark, or the low limit if there's none.
fn highest_under_top(narrow: Range, wider: Range, fit: FitSettings) -> Count {
  last_of(wider.low_limit, wider.high_limit, raw => {
    narrow.has_room_above(raw, wider, fit.headroom) and narrow.stays_under_mark(raw, wider, fit)
  })
}

// Returns the last reading between two others that passes a test, or `from` if none does. Those
// that pass have to come first.
fn last_of(from: Count, to: Count, passes: fn(Count) -> Bool) -> Count {
  var low = from, high = to
  while high - low > 1 {
    decreases high - low

    middle = low + (high - low) / 2
    if passes(middle) { low = middle } else { high = middle }
  }

  low
}

// Refuses a list unless darkness leads from every range to the finest that reaches down to zero. A
// range that doesn't reach that far could otherwise hold it up, or keep sending it back.
fn check_darkness(ranges: [Range], fit: FitSettings, widening: Widening) fails BadRanges {
  finest = ranges.find_where(range => range.covers_bottom(fit.is_never_negative)) else return
  next = List.filled_by(
    ranges.size,
    index => next_range(ranges, index, dark_reading(ranges[index]), fit, widening),
  )
  for start in 0..ranges.size {
    var range = start
    for _ in 0..ranges.size {
      if range != finest { range = next[range] }
    }

    if range != finest { fail :missed_in_the_dark(finest) }
  }
}

fn dark_reading(range: Range) -> Int {
  (range.zero + 0.5).floor().to_int_clamped(Int.min_value(), Int.max_value())
}

// Returns the range that a steady reading leads to, which is the current one if nothing is
// requested.
fn next_range(
  ranges: [Range],
  current: Size,
  raw: Int,
  fit: FitSettings,
  widening: Widening,
) -> Size {
  require current < ranges.size

  claim result < ranges.size

  wider = if ranges[current].clips(raw) {
    wider_range(ranges, current, raw, fit, widening)
  } else {
    range_for_mark(ranges, current, raw, fit)
  }

  wider else finest_with_room(ranges, raw, current, fit) else current
}

// A request that a signal could lead to, if it's above `least` and no more than `greatest`.
data Move { from: Size, to: Size, least: F64, greatest: F64 }

fn Move.takes(self, signal: F64) -> Bool { @least < signal <= @greatest }

// Refuses a list unless every steady signal comes to rest, on any hardware within its tolerances.
// Narrowing leaves room, except under a bottom that a one-sided range can't tell from its own. So a
// signal can only go round if it clips at such a bottom, and a third range would help with that.
fn check_rest(ranges: [Range], fit: FitSettings, widening: Widening) fails BadRanges {
  var traps = List<Size>()
  for index, range in ranges {
    if ranges[index + 1..].any(wider => wider.shares_bottom_with(range))
        and bottom_mark_counts(ranges, index, fit.is_never_negative) {
      traps.push(index)
    }
  }

  if traps.is_empty() { return }
  var moves = List<Move>()
  for from, range in ranges {
    var least = -F64.infinity()
    for raw in ends_of_stretches(ranges, from, fit) {
      greatest = if raw == range.high_limit {
        F64.infinity()
      } else {
        range.greatest_signal(F64(raw))
      }

      to = next_range(ranges, from, raw, fit, widening)
      if to != from and (greatest >= 0.0 or not fit.is_never_negative) {
        moves.push(Move { from, to, least, greatest })
      }

      least = range.least_signal(F64(raw + 1))
    }
  }

  for trap in traps {
    bottom = ranges[trap].greatest_signal(F64(ranges[trap].low_limit))
    low_moves = moves.filter(move => move.least < bottom)

    // If some moves have any signal in common, they have the greatest signal of one of them.
    for move in low_moves {
      if move.greatest <= bottom and comes_back(trap, move.greatest, low_moves) {
        fail :never_at_rest(trap)
      }
    }
  }
}

// Splits a range's readings into stretches that each lead to one range, and returns their last
// readings in order.
fn ends_of_stretches(ranges: [Range], index: Size, fit: FitSettings) -> List<Count> {
  require index < ranges.size

  range = ranges[index]
  Range { low_limit, high_limit, .. } = range
  var ends: List<Count> = [low_limit, max(high_limit - 1, low_limit), high_limit]
  if fit.widen_at is some(share) {
    ends.push(last_of(low_limit, high_limit, raw => range.limit_neared_by(raw, share) == low_limit))
    ends.push(
      last_of(low_limit, high_limit, raw => range.limit_neared_by(raw, share) != high_limit)
    )
  }

  for target in 0..index {
    top = highest_under_top(ranges[target], range, fit)
    ends.push(top)
    ends.push(last_of(low_limit, top, raw => not has_room(ranges, target, raw, index, fit)))
  }

  ends.sort()
  ends.dedup()
  ends
}

fn comes_back(start: Size, signal: F64, moves: [Move]) -> Bool {
  open = moves.filter(move => move.takes(signal))
  var reached = Set<Size>()
  for _ in open {
    size = reached.size
    for move in open {
      if move.from == start or reached.has(move.from) { reached.add(move.to) }
    }

    if reached.size == size { break }
  }

  reached.has(start)
}
