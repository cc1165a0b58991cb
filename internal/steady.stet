// Watches for a steady run of valid readings on each side of a switch, and works out what the two
// ranges read for the same signal. If the signal is smooth, a straight run will do too.

part line, straight

import ./comparison { Comparison, Level, Lines, SteadyRuns }
import ./estimate { outlier_limit }
import ./narrowing { Observation }
import ./ranges { Range }

// It takes two readings to tell whether a signal is moving.
pub type RunLength = Int where it >= 2

pub type Watcher {
  pub readonly run_length: RunLength,
  pub readonly is_smooth: Bool,
  // The latest valid readings, which are all from one range.
  recent: Deque<Observation> = Deque(),
  // The last readings on the previous range, until there are enough new ones to compare them with.
  previous: List<Observation> = [],
  // Every valid reading since the last interruption.
  pub readonly unbroken: ProofOnly<List<Observation>> = proof_only([]),
}
  claim @held().size <= @unbroken.size and @held() == @unbroken[@unbroken.size - @held().size..]
  claim @recent.size <= @run_length and @previous.size <= @run_length
  claim if not @previous.is_empty() {
    0 < @recent.size < @run_length and @previous[0].range != @recent[0].range
  }
  claim is_on_one_range(@previous) and is_on_one_range(@recent.items())

pub fn Watcher.new(run_length: RunLength, is_smooth: Bool = false) -> Watcher {
  Watcher { run_length, is_smooth }
}

// Forgets the readings so far, since the signal is known to have moved.
pub fn Watcher.interrupt(edit self) {
  claim @held().is_empty() and @unbroken.is_empty()

  @recent.clear()
  @previous.clear()
  @unbroken = proof_only([])
}

// Returns a comparison if this reading completes a usable run that follows one on another range.
pub fn Watcher.add(edit self, observation: Observation, ranges: [Range]) -> Comparison? {
  proved require is_valid(observation, ranges) and @holds_only_valid(ranges)

  claim @holds_only_valid(ranges)
  claim if result is some(found) {
    found.before.range < ranges.size and found.after.range < ranges.size
  }

  claim @unbroken == old @unbroken + [observation]
  claim if result is some(found) {
    ends_with_usable_runs(
      @unbroken, @run_length, found.before.range, found.after.range, ranges, @is_smooth,
    )
  }

  @unbroken = proof_only(@unbroken + [observation])
  if @recent.last() is some(last) and last.range != observation.range {
    @previous = replace(edit @recent, Deque()).into_list()
  }

  if @recent.size == @run_length { @recent.pop_front() }
  @recent.push_back(observation)
  if @recent.size < @run_length or @previous.is_empty() { return none }

  // Only the first run after a switch is tried, since the signal has moved if that isn't usable.
  before = replace(edit @previous, [])
  if before.size < @run_length { return none }
  after = (copy @recent).into_list()
  if not is_wait_short(before, after) { return none }
  compare(before, after, ranges, @is_smooth)
}

// Readings can't show what happened in a wait that's this many times as long as their run.
const max_wait_in_runs = 30

// No wait is short beside a run that takes no time.
fn is_wait_short(before: [Observation], after: [Observation]) -> Bool {
  require before.size >= 2, after.size >= 2

  (old_end, new_end) = (before[before.size - 1].at, after[after.size - 1].at)
  wait = after[0].at - old_end
  wait < max_wait_in_runs * min(old_end - before[0].at, new_end - after[0].at)
}

fn compare(
  before: [Observation],
  after: [Observation],
  ranges: [Range],
  is_smooth: Bool,
) -> Comparison? {
  require before.size >= 2, after.size >= 2

  // Every comparison is made here, so nothing is ever learned from a clipped or unsettled reading.
  proved require every observation in before + after { is_valid(observation, ranges) }

  claim if result is some(found) {
    found.before.range == before[0].range and found.after.range == after[0].range
  }

  claim if result is not none {
    is_usable(before, ranges[before[0].range], is_smooth)
      and is_usable(after, ranges[after[0].range], is_smooth)
  }

  old_range = ranges[before[0].range]
  new_range = ranges[after[0].range]
  is_noisy = varies(before) or varies(after)

  // Steady runs are followed by their lines too, since a signal is steadiest where it turns round.
  if is_smooth
      and (is_steady(before, old_range) or is_straight(before, old_range))
      and (is_steady(after, new_range) or is_straight(after, new_range))
      and Line.to_follow(before) is some(old_line)
      and Line.to_follow(after) is some(new_line) {
    return compare_lines(old_line, new_line, old_range, new_range, is_noisy)
  }

  if not is_steady(before, old_range) or not is_steady(after, new_range) { return none }
  compare_steady(try Line.through(before), try Line.through(after), old_range, new_range, is_noisy)
}

// A slow drift passes for steady, and it's usually what caused the switch. Left in, it would bias
// every comparison the same way, so one slope is fitted to both runs and taken out.
fn compare_steady(
  before: Line,
  after: Line,
  old_range: Range,
  new_range: Range,
  is_noisy: Bool,
) -> Comparison {
  old_run = summarize(before, old_range)
  new_run = summarize(after, new_range)
  slope_weight = old_run.slope_weight + new_run.slope_weight
  slope = (old_run.weighted_slope + new_run.weighted_slope) / slope_weight
  slope_variance = (old_run.weighted_variance + new_run.weighted_variance) / slope_weight.powi(2)
  gap = before.seconds_to(after)

  // The wider range's level is the one that's adjusted. The finer one's says what the signal was,
  // so it's kept clear of the slope's noise.
  is_narrowing = before.range > after.range
  (old_shift, new_shift) = if is_narrowing {
    (slope * gap / old_range.scale, 0.0)
  } else {
    (0.0, -slope * gap / new_range.scale)
  }

  mean_variance = old_run.mean_variance + new_run.mean_variance
  drift_variance = gap * gap * slope_variance
  is_drift_doubtful = is_noisy
    and drift_variance > mean_variance
    and slope.abs() <= drift_limit(before.points.size) * slope_variance.sqrt()

  Comparison {
    before: Level { range: before.range, raw: before.mean_raw + old_shift },
    after: Level { range: after.range, raw: after.mean_raw + new_shift },
    variance: mean_variance + drift_variance,
    is_noisy,
    scatter: if is_narrowing { old_run.scatter } else { new_run.scatter },
    kind: :steady(SteadyRuns {
      ignored_bend: (change_in_slope(old_run, new_run) * gap / 2.0).abs(),
      is_bend_clear: show_a_bend(old_run, new_run),
      doubtful_drift: if is_drift_doubtful { slope * gap } else { none },
    }),
  }
}

// This was chosen by simulation, and not derived. A limit of 6 standard deviations was enough for
// runs of 8, which is 2 over `outlier_limit` with 6 readings to spare.
const short_run_allowance = 2.0 * 6.0

// A drift of up to this many standard deviations may be noise. A line takes up two of a run's
// readings, and the fewer that are left to show its noise, the quieter it can happen to look.
fn drift_limit(run_length: Size) -> F64 {
  spare_readings = max(run_length - 2, 1)
  outlier_limit + short_run_allowance / F64(spare_readings)
}

fn change_in_slope(before: Summary, after: Summary) -> F64 {
  after.weighted_slope / after.slope_weight - before.weighted_slope / before.slope_weight
}

// Noise alone makes slopes differ by this many standard deviations in about one comparison in 100.
const bend_limit = 3.0

// A wide range may see nothing of an even drift, or a whole count of it at once. That's no bend.
fn show_a_bend(before: Summary, after: Summary) -> Bool {
  variance = [before, after].sum(run => run.weighted_variance / run.slope_weight.powi(2))
  change_in_slope(before, after).abs()
    > max(before.rounding_slope + after.rounding_slope, bend_limit * variance.sqrt())
}

fn is_steady(run: [Observation], range: Range) -> Bool {
  claim if result { spans_at_most(run, range.noise) }

  highest = run.max_by(observation => observation.raw) else return false
  lowest = run.min_by(observation => observation.raw) else return false
  F64(highest.raw) - F64(lowest.raw) <= range.noise
}

fn varies(run: [Observation]) -> Bool { run.any(observation => observation.raw != run[0].raw) }

// How well a steady run shows its level and its slope.
data Summary {
  // The variance of the readings, in counts, and that of their mean, in common units.
  scatter: F64,
  mean_variance: F64,
  // How much the run's slope counts, and that times the slope, in common units for each second.
  slope_weight: F64,
  weighted_slope: F64,
  // The variance of the weighted slope.
  weighted_variance: F64,
  // The most that rounding could add to the slope.
  rounding_slope: F64,
}

fn summarize(line: Line, range: Range) -> Summary {
  Line { points, time_squares, products, .. } = line
  size = F64(points.size)
  time_sizes = points.sum(point => point.seconds.abs())
  count_squares = points.sum(point => point.counts * point.counts)
  scatter = count_squares / (size - 1.0)

  // Noise is measured from the line, or a comparison would count for less the more drift it found.
  // Any two readings are on a line, so there the drift can't be told from noise.
  noise = if points.size > 2 {
    max(count_squares - products * products / time_squares, 0.0) / (size - 2.0)
  } else {
    scatter
  }

  // A slope counts by how finely the range measures, and never by how quiet its readings are. A
  // wide range is at its quietest when it has missed the drift altogether.
  slope_weight = time_squares / (range.scale * range.scale)
  Summary {
    scatter,
    // A quiet signal is rounded the same way every time, so averaging doesn't reduce that error.
    mean_variance: (noise / size + rounding_variance) * range.scale * range.scale,
    slope_weight,
    weighted_slope: products / range.scale,
    weighted_variance: slope_weight * (noise + rounding_variance),
    rounding_slope: 0.5 * time_sizes / time_squares * range.scale,
  }
}

// Every reading that could still go into a comparison.
pub spec fn Watcher.held(self) -> [Observation] { @previous + @recent.items() }

pub spec fn Watcher.holds_only_valid(self, ranges: [Range]) -> Bool {
  every observation in @held() { is_valid(observation, ranges) }
}

pub spec fn is_valid(observation: Observation, ranges: [Range]) -> Bool {
  observation.is_settled
    and observation.range < ranges.size
    and ranges[observation.range].low_limit < observation.raw < ranges[observation.range].high_limit
}

// Whether the last readings are a usable run on one range, and then a usable run on another, after
// a wait of under 30 times the shorter run.
pub spec fn ends_with_usable_runs(
  readings: [Observation],
  length: Int,
  before: Int,
  after: Int,
  ranges: [Range],
  is_smooth: Bool,
) -> Bool {
  switch = readings.size - length
  before != after
    and 0 < length <= switch
    and is_usable_on(readings[switch - length..switch], before, ranges, is_smooth)
    and is_usable_on(readings[switch..], after, ranges, is_smooth)
    and micros_between(readings[switch - 1], readings[switch])
      < 30 * min(
        micros_between(readings[switch - length], readings[switch - 1]),
        micros_between(readings[switch], readings[readings.size - 1]),
      )
}

spec fn micros_between(first: Observation, last: Observation) -> Int {
  last.at.micros() - first.at.micros()
}

spec fn is_usable_on(run: [Observation], range: Int, ranges: [Range], is_smooth: Bool) -> Bool {
  0 <= range < ranges.size
    and (every observation in run { observation.range == range })
    and is_usable(run, ranges[range], is_smooth)
}

spec fn is_usable(run: [Observation], range: Range, is_smooth: Bool) -> Bool {
  spans_at_most(run, range.noise) or (is_smooth and is_straight(run, range))
}

spec fn spans_at_most(run: [Observation], counts: F64) -> Bool {
  any high in run {
    any low in run {
      F64(high.raw) - F64(low.raw) <= counts
        and every observation in run { low.raw <= observation.raw <= high.raw }
    }
  }
}

spec fn is_on_one_range(run: [Observation]) -> Bool {
  every observation in run { observation.range == run[0].range }
}
