// Remembers the largest signal that each pair of ranges has been matched at, so that comparisons
// at much smaller ones can't undo that.
//
// A converter that's a count from linear has the same error each time that it comes back to a
// level. The filter would take that for a mismatch, and a count in 20 is 5% of the scale.

import bytes { Bytes }
import ./comparison { Comparison, level_error }
import ./estimate { outlier_limit }

// A signal is small beside one that's ten times as large. This leaves room for errors in both.
const small_share = 1.0 / 9.0

// Two comparisons are of a like size if the smaller is at least half as large. It then shows a
// change of scale nearly as well, so it can check the larger one, or take its place.
const like_size_ratio = 2.0

// Under this many counts a match needs its zeros right, or their error is a large one in scale.
const min_large_counts = 300.0

// It takes this many steps running to show a drift, so that noise isn't taken for one.
const steps_for_drift = 5

// A comparison, as it's judged here. The numbers are in common units.
pub data Step {
  comparison: Comparison,
  signal: F64,
  // How far the wider range's value is above the finer one's.
  size: F64,
  // How much of that the two zeros could take up, within their tolerances.
  room_in_zeros: F64,
  // One count of each range.
  fine_count: F64,
  wide_count: F64,
}

// The step with the largest signal that a pair has learned from, and the size of the largest such
// signal with the other sign.
data Match { step: Step, opposite: F64 = 0.0 }

// A number of steps that only a drift could explain, and the size of the last one's signal.
data Streak { steps: Int, signal: F64 }

// A pair is the finer range and the wider.
pub type Matches {
  pub readonly range_count: Size,
  largest: Map<(Size, Size), Match> = Map(),
  streaks: Map<(Size, Size), Streak> = Map(),
}
  claim every _, found in @largest { found.step.comparison.is_among(@range_count) }

pub Matches is Bytes { is_saved = true }

pub fn Matches.new(range_count: Size) -> Matches { Matches { range_count } }

// Notes whether a step is a sign of drift.
pub fn Matches.watch(edit self, step: Step) {
  if not @needs_drift(step) { return @end_streak(step) }
  earlier = @streaks.get(step.comparison.pair())?.steps else 0
  steps = min(earlier, steps_for_drift - 1) + 1
  @streaks[step.comparison.pair()] = Streak { steps, signal: step.signal.abs() }
}

// Like a stray comparison, a streak isn't checked by a much smaller signal.
fn Matches.end_streak(edit self, step: Step) {
  pair = step.comparison.pair()
  if @streaks.get(pair) is some(streak) and step.can_check(streak.signal) {
    _ = @streaks.swap_remove(pair)
  }
}

// Whether a step is best left as it is, since it's at a small signal and may only be nonlinearity.
pub fn Matches.can_ignore(self, step: Step) -> Bool {
  // With a match on each side of 0, learning the step would move one of them. Both may have been
  // out one way, and this signal the other.
  if @largest.get(step.comparison.pair()) is some(found)
      and found.opposite > small_share * found.step.signal.abs()
      and step.signal.abs() <= small_share * found.opposite
      and step.is_within(2.0 * step.nonlinearity(), deviations: 2.0) {
    return true
  }

  // Little is allowed for noise, since the match is held if the step does get learned.
  counts = @counts_between(step.comparison.pair()) else return false
  counts >= min_large_counts
    and step.counts() <= small_share * counts
    and step.is_within(level_error * step.wide_count, deviations: 2.0)
}

// The matches whose steps have to stay as they are while another is learned. Any pair's may be
// among them, since moving a range parts it from all its neighbors.
pub fn Matches.held_against(self, step: Step) -> List<Step> {
  claim every matched in result { matched.comparison.is_among(@range_count) }

  is_drift = @shows_drift(step)

  // Even a large step or a drift mustn't disturb a much better match than its own pair has had,
  // since it may only be putting right what small ones got wrong.
  own_counts = @counts_between(step.comparison.pair()) else 0.0
  @all().filter(matched => {
    (step.counts() <= small_share * matched.counts() and not is_drift)
      or not matched.is_rivaled_by(own_counts)
  })
}

// The match of each pair that has one.
pub fn Matches.all(self) -> List<Step> {
  claim every matched in result { matched.comparison.is_among(@range_count) }

  @largest.values().map(found => found.step)
}

// Records a step that has been learned, and what's left of it. After a drift, its pair's earlier
// match no longer counts.
pub fn Matches.record(edit self, step: Step, left: Step) {
  proved require step.comparison.is_among(@range_count)

  pair = step.comparison.pair()
  if @shows_drift(step) { _ = @largest.swap_remove(pair) }
  if not @needs_drift(left) { @end_streak(left) }
  var found = @largest.get(pair) else Match { step }
  if found.step.signal * step.signal < 0.0 {
    found.opposite = max(found.opposite, min(found.step.signal.abs(), step.signal.abs()))
  }

  if step.counts() > found.step.counts() { found.step = step }
  @largest[pair] = found
}

fn Matches.shows_drift(self, step: Step) -> Bool {
  @streaks.get(step.comparison.pair())?.steps == steps_for_drift and @needs_drift(step)
}

// Whether a step is more than zeros, nonlinearity and noise could explain. The first two were also
// in the comparison that matched the ranges, and this signal sees its share of that.
fn Matches.needs_drift(self, step: Step) -> Bool {
  counts = @counts_between(step.comparison.pair()) else return false
  share = step.counts() / counts
  not step.is_within((1.0 + share) * (step.room_in_zeros + step.nonlinearity()), outlier_limit)
}

// How many counts two ranges are matched at, directly or through others. A chain of matches is as
// good as its smallest one.
fn Matches.counts_between(self, pair: (Size, Size)) -> F64? {
  var reached = List.filled_by(@range_count, i => if i == pair.0 { F64.infinity() } else { 0.0 })
  for _ in 1..@range_count {
    var has_grown = false
    for _, found in @largest {
      (finer, wider) = found.step.comparison.pair()
      counts = min(max(reached[finer], reached[wider]), found.step.counts())
      for range in [finer, wider] {
        has_grown = has_grown or counts > reached[range]
        reached[range] = max(reached[range], counts)
      }
    }

    if not has_grown { break }
  }

  counts = try reached.get(pair.1)
  if counts > 0.0 { counts } else { none }
}

// The size of the signal, in counts of the wider range. One that's in doubt by many counts is worth
// only as much as a smaller one.
pub fn Step.counts(self) -> F64 { @signal.abs() / max(@wide_count, @comparison.doubt() / 3.0) }

// Whether its signal is large enough to show that a step at another was wrong.
pub fn Step.can_check(self, signal: F64) -> Bool { like_size_ratio * @signal.abs() >= signal.abs() }

// Whether a comparison of so many counts is too near this match's size to have to give way to it.
pub fn Step.is_rivaled_by(self, counts: F64) -> Bool { like_size_ratio * counts > @counts() }

fn Step.nonlinearity(self) -> F64 {
  level_error * (@fine_count + @wide_count + @comparison.leverage())
}

// Whether it's within a limit, apart from so many standard deviations of noise.
fn Step.is_within(self, limit: F64, deviations: F64) -> Bool {
  noise = if @comparison.is_noisy { deviations * @comparison.variance.sqrt() } else { 0.0 }
  @size.abs() <= limit + noise
}
