// Describes what two ranges read for the same signal, on each side of a switch.

part causes

import bytes { Bytes }
import ./estimate { outlier_limit }
import ./ranges { Range, Scale }

// A range's reading of a signal, in counts. It's an average, so it needn't be whole.
pub data Level { range: Size, raw: F64 }

// How far a level may be out, in counts: one from linear, and half of one from rounding.
pub const level_error = 1.5

pub fn Level.described_value(self, ranges: [Range]) -> F64 {
  require @range < ranges.size

  ranges[@range].described_value(@raw)
}

pub data Comparison {
  before: Level,
  after: Level,
  // The variance of the difference between their values, in common units.
  variance: F64,
  // It's noisy unless each range gave the same reading throughout.
  is_noisy: Bool = false,
  // The variance of the wider range's readings, in counts.
  scatter: F64 = 0.0,
  kind: Kind = :steady(SteadyRuns {}),
}

// The levels are either the means of two steady runs, or where two lines lead.
pub type Kind = steady(SteadyRuns) | lines(Lines)

// The numbers are in common units.
pub data SteadyRuns {
  // How much an even bend would add to the difference, since steady levels don't allow for one, and
  // whether that bend is more than rounding or noise.
  ignored_bend: F64 = 0.0,
  is_bend_clear: Bool = false,
  // How much taking out a drift raised the first level's value above the second's, if that drift
  // may only be noise which a long gap has magnified.
  doubtful_drift: F64? = none,
}

// All but `travel` are in common units.
pub data Lines {
  // How many counts the first line moved from the mean of its run.
  travel: F64,
  // How much allowing for a bend raised the wider range's value above the finer one's.
  allowed_bend: F64,
  // How much a bend that reverses between the runs could have added, without showing in the slopes.
  hidden_bend: F64,
  // If each reading may be a count out, steady levels may differ by a count of each range. Lines
  // may differ by this much more.
  leverage: F64,
}

pub fn Comparison.finer(self) -> Level {
  if @before.range < @after.range { @before } else { @after }
}

pub fn Comparison.wider(self) -> Level {
  if @before.range < @after.range { @after } else { @before }
}

// The two ranges, with the finer first.
pub fn Comparison.pair(self) -> (Size, Size) { (@finer().range, @wider().range) }

// Where the signal was on the first range, before any line was followed from there.
pub fn Comparison.first_raw(self) -> F64 {
  match @kind {
    :steady(_) => @before.raw
    :lines(lines) => @before.raw - lines.travel
  }
}

// How much following lines has magnified an error of a count in each reading, in common units.
pub fn Comparison.leverage(self) -> F64 {
  match @kind {
    :steady(_) => 0.0
    :lines(lines) => lines.leverage
  }
}

// The standard deviation to go by, in weighing one comparison against another.
pub fn Comparison.doubt(self) -> F64 {
  match @kind {
    :steady(_) => @variance.sqrt()
    // Lines magnify their noise, and a small signal's run may happen to look far quieter than a
    // large one's. A third of their leverage is about 0.7 counts of noise's worth.
    :lines(lines) => lines.leverage / 3.0
  }
}

pub spec fn Comparison.is_among(self, range_count: Int) -> Bool {
  @before.range < range_count and @after.range < range_count
}

pub Comparison is Bytes {
  version = 2

  fn upgrade(take old: ComparisonV1) -> Comparison {
    ComparisonV1 { before, after, variance, is_noisy, scatter, .. } = old
    ComparisonV1 { ignored_bend, doubtful_drift, travel, hidden_bend, leverage, .. } = old
    kind: Kind = if leverage > 0.0 {
      :lines(Lines { travel, allowed_bend: old.bend, hidden_bend, leverage })
    } else {
      :steady(SteadyRuns { ignored_bend, is_bend_clear: old.is_ignored_bend_clear, doubtful_drift })
    }

    Comparison { before, after, variance, is_noisy, scatter, kind }
  }
}

// A comparison in a file of the first format, where the other kind's fields are 0.
data ComparisonV1 {
  before: Level,
  after: Level,
  variance: F64,
  is_noisy: Bool = false,
  scatter: F64 = 0.0,
  ignored_bend: F64 = 0.0,
  is_ignored_bend_clear: Bool = false,
  doubtful_drift: F64? = none,
  travel: F64 = 0.0,
  bend: F64 = 0.0,
  hidden_bend: F64 = 0.0,
  leverage: F64 = 0.0,
}

pub ComparisonV1 is Bytes
