import random
import ../tests/fixtures { ranges_of }

const decades = ranges_of([1.0, 10.0, 100.0], 0s)

// How the hardware really behaves. Only the narrowest range is as described.
const truth = [
  Calibration { scale: 1.0, zero: 0.0 },
  Calibration { scale: 10.1, zero: 1.5 },
  Calibration { scale: 98.5, zero: -1.0 },
]

fn level(range: Size, signal: F64) -> Level {
  Level { range, raw: signal / truth[range].scale + truth[range].zero }
}

// The signal may be multiplied by `change` during the switch.
fn narrowing(to: Size, signal: F64, change: F64 = 1.0) -> Comparison {
  wide_scale = truth[to + 1].scale
  Comparison {
    before: level(to + 1, signal),
    after: level(to, signal * change),
    variance: wide_scale * wide_scale / 12.0,
  }
}

// Compares a range's reading with that of the next wider one.
fn between(narrow: Size, narrow_raw: F64, wide_raw: F64) -> Comparison {
  Comparison {
    before: Level { range: narrow + 1, raw: wide_raw },
    after: Level { range: narrow, raw: narrow_raw },
    variance: 1.0,
  }
}

// Passes in a comparison as if from a noisy range, so that it's never a repeat.
fn Learner.learn(edit self, comparison: Comparison, ranges: [Range]) {
  verdict = @consider(Comparison { ..comparison, scatter: 1.0 }, [], ranges)
  expect verdict is not :biased | :bent | :repeat
}

// The step in value between a range and the next wider one, in the wider one's counts.
fn Learner.seam(self, narrow: Size, signal: F64) -> F64 {
  (@value(level(narrow, signal)) - @value(level(narrow + 1, signal))).abs()
    / truth[narrow + 1].scale
}

fn trained(ranges: [Range]) -> Learner {
  var learner = Learner.new(ranges)
  for _ in 0..10 {
    for signal in [25_000.0, 2000.0, -15_000.0] {
      learner.learn(narrowing(1, signal * 10.0), ranges)
      learner.learn(narrowing(0, signal), ranges)
    }
  }

  learner
}

test "one comparison closes the seam at its own level" {
  var learner = Learner.new(decades)
  expect learner.seam(0, 25_000.0) > 20.0
  learner.learn(narrowing(0, 25_000.0), decades)

  // The filter's step is linear, which leaves about the square of the 1% error: 0.25 of 2,500
  // counts.
  expect learner.seam(0, 25_000.0) < 0.25
  expect learner.calibrations.map(calibration => calibration.comparisons) == [1, 1, 0]
}

test "comparisons at several levels close the seams everywhere" {
  expect trained(decades).seam(each(0, 1), each(-30_000.0, 0.0, 9000.0)) < 0.1
}

test "a range with no tolerance stays put, and the others find their true values" {
  var ranges = decades
  ranges[0] = Range { ..ranges[0], scale_tolerance: 0.0, zero_tolerance: 0.0 }
  learned = trained(ranges).calibrations
  expect learned[0].scale == 1.0 and learned[0].zero == 0.0
  i = each(1, 2)
  expect (learned[i].scale / truth[i].scale).is_near(1.0, 1e-4)
  expect learned[i].zero.is_near(truth[i].zero, 0.1)
}

test "a wide range's error in zero isn't passed on to a narrow one" {
  expect trained(decades).calibrations[0].zero.abs() < 0.2
}

test "a difference is shared in proportion to the squares of the tolerances" {
  var ranges = decades[..2].map(range => Range { ..range, zero_tolerance: 0.0 })
  (tolerance, narrow_share) = each((0.02, 0.5), (0.01, 0.2), (0.04, 0.8), (0.0, 0.0))
  ranges[0].scale_tolerance = tolerance
  var learner = Learner.new(ranges)
  learner.learn(between(0, 25_250.0, 2500.0), ranges)
  fall = 1.0 - learner.calibrations[0].scale
  rise = learner.calibrations[1].scale / 10.0 - 1.0
  expect (fall + rise).is_near(0.01, 0.0002) and (fall / (fall + rise)).is_near(narrow_share, 1e-9)
}

test "a difference in zeros is shared by their tolerances in common units" {
  var ranges = decades
  (tolerance, narrow_share) = each((20.0, 0.5), (10.0, 0.2), (2.0, 1.0 / 101.0), (0.0, 0.0))
  ranges[0].zero_tolerance = tolerance
  var learner = Learner.new(ranges)
  learner.learn(between(0, 0.0, -1.0), ranges)
  fall = learner.calibrations[0].zero
  rise = -10.0 * learner.calibrations[1].zero
  expect (fall + rise).is_near(10.0, 0.1) and (fall / (fall + rise)).is_near(narrow_share, 1e-9)
}

test "a large mismatch is learned in a few comparisons" {
  var ranges = decades
  ranges[0].scale_tolerance = 0.0
  ranges[1].scale_tolerance = 0.7
  gain = each(0.4, 0.7, 1.3, 1.6)
  var learner = Learner.new(ranges)
  comparison = between(0, 10_000.0, 1000.0 / gain)
  for _ in 0..6 { learner.learn(comparison, ranges) }
  expect learner.value(comparison.before).is_near(learner.value(comparison.after), 1.0)
}

test "a difference that the tolerances can't explain is never learned" {
  var learner = Learner.new(decades)
  change = each(0.9, 1.05, -1.0)
  for _ in 0..100 { learner.learn(narrowing(0, 25_000.0, change), decades) }

  fresh = Learner.new(decades)
  expect learner.calibrations == fresh.calibrations and learner.errors == fresh.errors
  expect learner.groups == fresh.groups and learner.signals == fresh.signals
}

test "a stray comparison is ignored, but a lasting change is followed" {
  var learner = trained(decades)
  before = learner.calibrations
  changed = narrowing(0, 25_000.0, change: 1.01)
  learner.learn(changed, decades)
  expect learner.calibrations == before

  for _ in 0..5 { learner.learn(changed, decades) }
  expect learner.value(changed.before).is_near(learner.value(changed.after), 1.0)
}

test "years of noisy comparisons don't make the ranges wander together" {
  ranges = decades
  var learner = trained(ranges), rng = random.new(1)
  start = learner.calibrations
  for _ in 0..50_000 {
    var comparison = narrowing(Size(rng.below(2)), rng.float() * 25_000.0)
    comparison.before.raw += rng.float() - 0.5
    learner.learn(comparison, ranges)
  }

  for i, learned in learner.calibrations {
    expect (learned.scale / start[i].scale).is_near(1.0, 1e-3)
    expect learned.zero.is_near(start[i].zero, 0.5)
  }
}

test "a range that reaches its tolerance leaves the rest of the correction to the others" {
  // The widest range is 3.8% from both of the others, so it can't do most of the moving.
  ranges = decades
  var learner = Learner.new(ranges)
  comparisons = [(0, 25_000.0, 2500.0), (1, 25_000.0, 2595.0)].map(
    ((to, narrow, wide)) => Comparison {
      before: Level { range: Size(to + 1), raw: wide },
      after: Level { range: Size(to), raw: narrow },
      variance: 1.0,
    }
  )

  for comparison in comparisons { learner.learn(comparison, ranges) }
  for comparison in comparisons {
    expect (learner.value(comparison.before) / learner.value(comparison.after)).is_near(1.0, 0.001)
  }
}

type Position = Int where 0 <= it < 3
type Extreme = Int where 0 <= it < 4

// A comparison's second reading is what it should be, multiplied by 1 + error / 1000.
data Trial { from: Position, to: Position, size: Extreme, error: i8, variance: Extreme }

test "no comparisons give a calibration that isn't a number or is out of tolerance" (
  trials: List<Trial>,
  scale_choice: Extreme,
  tolerance_choice: Extreme,
) {
  tolerance = [0.0, 1e-300, 0.02, 1.0 - F64.epsilon()][tolerance_choice]
  scales = [[1e-30, 2e-30, 3e-30], [1e-30, 1.0, 1e30], [1e28, 1e29, 1e30], [1.0, 2.0, 4.0]]
  ranges =
    scales[scale_choice].map(scale => Range { ..decades[0], scale, scale_tolerance: tolerance })

  var learner = Learner.new(ranges)
  for trial in trials {
    if trial.from == trial.to { continue }
    (from, to) = (ranges[trial.from].scale, ranges[trial.to].scale)
    signal = [0.0, 1.0, -30_000.0, 2e14][trial.size] * min(from, to)
    comparison = Comparison {
      before: Level { range: trial.from, raw: signal / from },
      after: Level { range: trial.to, raw: signal / to * (1.0 + F64(trial.error) / 1000.0) },
      variance: [0.083, 1.0, 1e6, 1e40][trial.variance] * max(from, to).powi(2),
    }

    learner.learn(comparison, ranges)
    for i, learned in learner.calibrations {
      expect learned.scale > 0.0
        and (learned.scale / ranges[i].scale).is_near(1.0, tolerance + 1e-15)
      expect learned.zero.abs() <= 2.0
    }
  }
}

// Whether changes, each with its tolerance, meet in between. They cancel out, unless one of them is
// at its tolerance and so keeps the rest from coming back.
fn meet_in_between(changes: [(F64, F64)]) -> Bool {
  if changes.any(((_, tolerance)) => tolerance == 0.0) { return true }
  excess = changes.sum(((change, tolerance)) => change / (tolerance * tolerance))
    / changes.sum(((_, tolerance)) => 1.0 / tolerance)
  excess.abs() <= 1e-9
    or changes.any(((change, tolerance)) => (change / tolerance).is_near(-excess.sign(), 1e-9))
}

// The choices are each range's two tolerances.
fn ranges_with(scales: [F64], choices: [(Extreme, Extreme)]) -> List<Range> {
  List.filled_by(scales.size, i => Range {
    ..decades[0],
    scale: scales[i],
    scale_tolerance: [0.02, 0.005, 0.1, 0.0][choices[i].0],
    zero_tolerance: [2.0, 0.5, 20.0, 0.0][choices[i].1],
  })
}

fn Learner.expect_to_meet_in_between(self, linked: [Size], ranges: [Range]) {
  scales = linked.map(i => (@calibrations[i].gain(ranges[i]) - 1.0, F64(ranges[i].scale_tolerance)))
  zeros = linked.map(
    i => (@calibrations[i].zero * ranges[i].scale, ranges[i].zero_tolerance * ranges[i].scale)
  )

  for changes in [scales, zeros] {
    expect not changes.all(((change, _)) => change > 1e-9)
    expect not changes.all(((change, _)) => change < -1e-9)
    expect meet_in_between(changes)
  }
}

// Each trial's positions are moved along by its offset, so that it can reach every range.
fn expect_never_to_shift(trials: [(Trial, Size)], ranges: [Range]) {
  var learner = Learner.new(ranges), links = List.filled_by(ranges.size, i => Set.of([Size(i)]))
  for (trial, offset) in trials {
    if trial.from == trial.to { continue }
    (first, second) = ((trial.from + offset) % ranges.size, (trial.to + offset) % ranges.size)
    (from, to) = (ranges[first].scale, ranges[second].scale)
    signal = [0.0, 500.0, -5000.0, 30_000.0][trial.size] * min(from, to)
    error = F64(trial.error) / 100.0 * (0.03 * signal + 2.0 * max(from, to))
    comparison = Comparison {
      before: Level { range: first, raw: signal / from },
      after: Level { range: second, raw: (signal + error) / to },
      variance: [0.083, 0.2, 1.0, 1e6][trial.variance] * max(from, to).powi(2),
    }

    // It's repeated, so that it isn't taken for a stray one.
    earlier = learner.calibrations
    for _ in 0..20 { learner.learn(comparison, ranges) }
    if learner.calibrations[first].comparisons > earlier[first].comparisons {
      joined = links[first].union(links[second])
      for i in joined { links[i] = joined }
    }

    for i, learned in learner.calibrations {
      learner.expect_to_meet_in_between(links[i].keys(), ranges)
      if not links[first].has(i) { expect learned == earlier[i] }
      if learned.comparisons == 0 {
        expect learned == Calibration { scale: ranges[i].scale, zero: ranges[i].zero }
      }
    }
  }
}

test "whatever is compared, the ranges that it links never shift together" (
  trials: List<Trial>,
  choices: [(Extreme, Extreme); 3],
) {
  expect_never_to_shift(
    trials.map(trial => (trial, Size(0))),
    ranges_with([1.0, 10.0, 100.0], choices),
  )
}

type Offset = Int where 0 <= it < 6

test "linked ranges never shift together when there are several groups, which then join" (
  trials: List<(Trial, Offset)>,
  choices: [(Extreme, Extreme); 6],
) {
  ranges = ranges_with([1.0, 2.0, 10.0, 40.0, 100.0, 1000.0], choices)
  expect_never_to_shift(trials.map(((trial, offset)) => (trial, Size(offset))), ranges)
}

test "ranges that differ by exactly half a count of each stay as described" {
  var ranges = [0.0001, 0.0001 * 3.0].map(scale => Range { ..decades[0], scale })
  ranges[1].zero = 17.0
  var learner = Learner.new(ranges)
  learner.learn(Comparison { ..between(0, 0.0, 17.0 - 2.0 / 3.0), variance: 2e-8 }, ranges)
  expect learner.calibrations[1].zero == 17.0
}

type Ratio = Int where 2 <= it <= 16

test "ranges half a count of each apart stay as described, at any level and with any zeros" (
  zeros: [i32; 2],
  signal: i32,
  ratio: Ratio,
  is_above: Bool,
) {
  ranges = List.filled_by(2, i => Range {
    ..decades[0],
    scale: 0.0001 * F64(ratio).powi(i),
    zero: F64(zeros[i]),
  })

  rounding = F64(ratio + 1) * if is_above { 0.5 } else { -0.5 }
  wide_raw = ranges[1].zero + (F64(signal) + rounding) / F64(ratio)
  var learner = Learner.new(ranges)
  learner.learn(between(0, ranges[0].zero + F64(signal), wide_raw), ranges)
  for i, learned in learner.calibrations {
    expect learned == Calibration { scale: ranges[i].scale, zero: ranges[i].zero, comparisons: 1 }
  }
}

type Percent = Int where -100 <= it <= 100
type SmallLevel = Int where 1 <= it <= 100

// The small comparisons are each out by up to half a count, and the large ones are right.
test "a large comparison is never ignored twice running, whatever the small ones between say" (
  small: [(SmallLevel, Percent); 2],
  repeats: u8,
  is_negative: Bool,
) {
  ranges = decades
  large = narrowing(0, if is_negative { -25_000.0 } else { 25_000.0 })
  var learner = Learner.new(ranges), was_believed = true
  for _ in 0..4 {
    for _ in 0..repeats {
      for (counts, error) in small {
        var comparison = narrowing(0, 10.0 * F64(counts))
        comparison.before.raw += F64(error) / 200.0
        learner.learn(comparison, ranges)
      }
    }

    // One step leaves about the square of the error, which is under 0.2% of the signal.
    learner.learn(large, ranges)
    is_believed = learner.value(large.before).is_near(learner.value(large.after), 50.0)
    expect is_believed or was_believed
    was_believed = is_believed
  }
}

test "a second stray comparison is ignored if it disagrees, or a good one came between" {
  var learner = trained(decades)
  learner.learn(narrowing(0, 25_000.0, change: 1.025), decades)
  (is_checked, change) = each((true, 1.025), (false, 0.975), (false, 1.015))
  if is_checked {
    learner.learn(narrowing(0, each(25_000.0, -13_000.0)), decades)
  }

  before = learner.calibrations
  learner.learn(narrowing(0, 25_000.0, change), decades)
  expect learner.calibrations == before
}

test "a second stray is believed if it agrees, at any signal large enough to check the first" {
  var learner = trained(decades)
  learner.learn(narrowing(0, 25_000.0, change: 1.025), decades)
  learner.learn(narrowing(0, 1000.0), decades)
  changed = narrowing(0, each(30_000.0, 13_000.0, -25_000.0), change: 1.025)
  learner.learn(changed, decades)
  expect learner.mismatch_at(changed).abs() <= 30.0
}

test "knowledge that no learner of these ranges could have is refused" {
  var knowledge = Learner.new(decades).knowledge()
  expect Learner.resume(knowledge, decades) is not none
  match each(0..5) {
    0 => knowledge.errors = Estimate.new(4)
    1 => knowledge.matches = Matches.new(2)
    2 => knowledge.groups[2] = 0
    3 => knowledge.calibrations[0].zero = 1.0
    else => knowledge.calibrations[0] = Calibration { scale: 1.03, zero: 0.0, comparisons: 1 }
  }

  expect Learner.resume(knowledge, decades) is none
}
