// Finds the lists on which a signal that never changes could switch ranges forever.
//
// Narrowing leaves room, except under a bottom that a one-sided range can't tell from its own. So a
// signal can only go round if it clips at such a bottom, and a third range would help with that.

part of ranges

// A request that a signal could lead to, if it's above `least` and no more than `greatest`.
data Move { from: Size, to: Size, least: F64, greatest: F64 }

fn Move.takes(self, signal: F64) -> Bool { @least < signal <= @greatest }

// Refuses a list unless every steady signal comes to rest, on any hardware within its tolerances.
// `next` gives the range that a reading leads to, if it's held on the one that it was taken on.
pub fn check_rest(ranges: [Range], fit: FitSettings, next: fn(Size, Int) -> Size) fails BadRanges {
  var traps = List<Size>()
  for index, range in ranges {
    if ranges[index + 1..].any(wider => wider.shares_bottom_with(range))
        and bottom_mark_counts(ranges, index, fit.is_never_negative) {
      traps.push(index)
    }
  }

  if traps.is_empty() { return }
  var moves = List<Move>()
  for from, range in ranges {
    var least = -F64.infinity()
    for raw in ends_of_stretches(ranges, from, fit) {
      greatest = if raw == range.high_limit {
        F64.infinity()
      } else {
        range.greatest_signal(F64(raw))
      }

      to = next(from, raw)
      if to != from and (greatest >= 0.0 or not fit.is_never_negative) {
        moves.push(Move { from, to, least, greatest })
      }

      least = range.least_signal(F64(raw + 1))
    }
  }

  for trap in traps {
    bottom = ranges[trap].greatest_signal(F64(ranges[trap].low_limit))
    low_moves = moves.filter(move => move.least < bottom)

    // If some moves have any signal in common, they have the greatest signal of one of them.
    for move in low_moves {
      if move.greatest <= bottom and comes_back(trap, move.greatest, low_moves) {
        fail :never_at_rest(trap)
      }
    }
  }
}

// Splits a range's readings into stretches that each lead to one range, and returns their last
// readings in order.
fn ends_of_stretches(ranges: [Range], index: Size, fit: FitSettings) -> List<Count> {
  require index < ranges.size

  range = ranges[index]
  Range { low_limit, high_limit, .. } = range
  var ends: List<Count> = [low_limit, max(high_limit - 1, low_limit), high_limit]
  if fit.widen_at is some(share) {
    ends.push(last_of(low_limit, high_limit, raw => range.limit_neared_by(raw, share) == low_limit))
    ends.push(
      last_of(low_limit, high_limit, raw => range.limit_neared_by(raw, share) != high_limit)
    )
  }

  for target in 0..index {
    top = highest_under_top(ranges[target], range, fit)
    ends.push(top)
    ends.push(last_of(low_limit, top, raw => not has_room(ranges, target, raw, index, fit)))
  }

  ends.sort()
  ends.dedup()
  ends
}

fn comes_back(start: Size, signal: F64, moves: [Move]) -> Bool {
  open = moves.filter(move => move.takes(signal))
  var reached = Set<Size>()
  for _ in open {
    size = reached.size
    for move in open {
      if move.from == start or reached.has(move.from) { reached.add(move.to) }
    }

    if reached.size == size { break }
  }

  reached.has(start)
}
