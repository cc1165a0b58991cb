// Runs a simulated voltmeter through thousands of range changes, to see where the learning ends up.

import autorange { Range }
import random
import ./fixtures { ranges_of, three_ranges, two_ranges }
import ./voltmeter { Meter }

// Goes on until this many cycles have run in all, and returns the last one's high value. A cycle
// starts at 20,000 counts of the widest range, and steps down a range at a time to its low level.
fn Meter.run_to_cycle(edit self, cycles: Int, low_level: fn(Int) -> F64) -> F64 {
  widest = @described.size - 1
  var high_value = 0.0
  while @cycles < cycles {
    // Each step up takes three readings, and so does a late step down from the last cycle.
    high_value = @measure(20_000.0 * @described[widest].scale, max(10, 3 * widest + 4))
    for range in reverse 0..widest {
      _ = @hold(low_level(@cycles) * (@described[range].scale / @described[0].scale), 30)
    }

    @cycles += 1
  }

  high_value
}

fn varying(cycle: Int) -> F64 { 0.5 + 0.0137 * F64(cycle % 181) }

// How far a range's learned scale is above its described one, so that 0.01 is 1%.
fn Meter.scale_change(self, range: Size) -> F64 {
  @selector.calibrations()[range].scale / @described[range].scale - 1.0
}

test "a perfect meter keeps reading true" {
  var meter = Meter.new(two_ranges())
  for cycles in [100, 1000, 10_000] {
    expect 19.99 <= meter.run_to_cycle(cycles, varying) <= 20.01
    for range in 0..2 { expect meter.scale_change(range).abs() <= 0.0005 }
  }
}

test "a perfect meter with noise keeps its scales" {
  var meter = Meter.new(two_ranges(), noise: 0.7)
  _ = meter.run_to_cycle(10_000, varying)
  for range in 0..2 { expect meter.scale_change(range).abs() <= 0.0005 }
}

test "a perfect meter that's always compared at 1.5 V keeps reading true" {
  var meter = Meter.new(two_ranges(), noise: 0.7)
  expect 19.98 <= meter.run_to_cycle(10_000, _cycle => 1.5) <= 20.02
}

test "two ranges with equal tolerances meet half way, and stay there" {
  var meter = Meter.new(two_ranges())
  meter.true_scales[1] = 0.00101
  for cycles in [100, 1000, 10_000] {
    expect 19.89 <= meter.run_to_cycle(cycles, varying) <= 19.91
    expect meter.scale_change(0).is_near(-0.005, 0.0005)
    expect meter.scale_change(1).is_near(0.005, 0.0005)
  }
}

test "a perfect meter with three ranges keeps reading true" {
  var meter = Meter.new(three_ranges())
  for cycles in [1000, 10_000] { expect 199.9 <= meter.run_to_cycle(cycles, varying) <= 200.1 }
}

test "a range with no tolerance never moves, and the other's drift is followed" {
  var ranges = two_ranges()
  ranges[0] = Range { ..ranges[0], scale_tolerance: 0.0, zero_tolerance: 0.0 }
  var meter = Meter.new(ranges)
  meter.true_scales[1] = 0.00101
  for cycles in 1..=10_010 {
    if cycles == 10_001 { meter.true_scales[1] = 0.001005 }
    high_value = meter.run_to_cycle(cycles, varying)
    if cycles is 10_000 | 10_010 { expect 19.99 <= high_value <= 20.01 }
    narrow = meter.selector.calibrations()[0]
    expect narrow.scale == 0.0001 and narrow.zero == 0.0
  }
}

test "two ranges don't drift from a third that's seldom used" {
  var ranges = three_ranges()
  ranges[2].scale_tolerance = each(0.0, 0.02)
  var meter = Meter.new(ranges, noise: 0.7)
  _ = meter.run_to_cycle(1, varying)
  for cycle in 0..50_000 {
    _ = meter.hold(20.0, 10)
    _ = meter.hold(varying(cycle), 30)
  }

  expect meter.selector.calibrations()[2].comparisons == 1
  for range in 0..2 {
    expect meter.scale_change(range).abs() <= 0.0005
    expect meter.selector.calibrations()[range].zero.abs() <= 0.5
  }
}

type RangeCount = Int where 2 <= it <= 5

// Each range is ten times as wide as the last, and has tolerances of its own.
fn any_ranges(count: RangeCount, seed: u32) -> List<Range> {
  var rng = random.new(seed)
  ranges_of(List.filled_by(count, i => 0.0001 * 10.0.powi(i))).map(range => Range {
    ..range,
    scale_tolerance: 0.005 + 0.05 * rng.float(),
    zero_tolerance: 4.0 + 20.0 * rng.float(),
  })
}

// Whether changes cancel out, when each is divided by the square of its tolerance.
fn is_balanced(changes: [(F64, F64)]) -> Bool {
  total = changes.sum(((change, tolerance)) => change / (tolerance * tolerance))
  total.abs() <= 1e-9 * changes.sum(((_, tolerance)) => 1.0 / tolerance)
}

test "the ranges meet in between, whatever their number and tolerances" (
  count: RangeCount,
  seed: u32,
  is_noisy: Bool,
) {
  ranges = any_ranges(count, seed)
  var meter = Meter.new(ranges, noise: if is_noisy { 0.7 } else { 0.0 }, seed: seed)
  for edit scale in meter.true_scales { scale *= 1.0 + 0.001 * (2.0 * meter.rng.float() - 1.0) }
  _ = meter.run_to_cycle(200, cycle => varying(37 * cycle))

  learned = meter.selector.calibrations()
  expect is_balanced(List.filled_by(count, i => (meter.scale_change(i), ranges[i].scale_tolerance)))
  expect is_balanced(
    List.filled_by(
      count,
      i => (learned[i].zero * ranges[i].scale, ranges[i].zero_tolerance * ranges[i].scale),
    )
  )

  // What's left of each scale's error is the same for all of them.
  errors = List.filled_by(count, i => learned[i].scale / meter.true_scales[i])
  for error in errors { expect error.is_near(errors[0], 0.0005) }
}

test "a meter that drifts to the edge of its tolerances and back reads true again" {
  var ranges = two_ranges()
  ranges[0].scale_tolerance = 0.005
  var meter = Meter.new(ranges)
  meter.true_scales = [0.0001 * 0.995, 0.001 * 1.02]
  expect 19.99 <= meter.run_to_cycle(100, varying) <= 20.01
  meter.true_scales = [0.0001, 0.001]
  expect 19.99 <= meter.run_to_cycle(400, varying) <= 20.01
}

// The widest of three ranges is compared just once. The more that its readings scatter, in volts,
// the less that says.
fn Meter.link_widest(edit self, scatter: F64) {
  @switch_to(2)
  for i in 0..10 { _ = @hold(20.0 + scatter * [1.0, -1.0, -1.0, 1.0][i % 4], 1) }
  @switch_to(1)
  _ = @hold(20.0, 10)
}

// Compares the two finest ranges, once they've drifted apart by a share of their tolerances.
fn Meter.run_drifted(edit self, drift: F64, cycles: Int) {
  for (i, sign) in [(0, -1.0), (1, 1.0)] {
    @true_scales[i] = @described[i].scale * (1.0 + sign * drift * @described[i].scale_tolerance)
  }

  for cycle in 0..cycles {
    _ = @hold(20.0, 10)
    _ = @hold(varying(37 * cycle), 30)
  }
}

type Steps = Int where 1 <= it <= 8
type LinkedTolerance = Int where 0 <= it < 4

test "a meter comes back from its tolerances across a link that's weak or stale" (
  scatter: u16,
  steps: Steps,
  tolerance: LinkedTolerance,
  is_upward: Bool,
) {
  var ranges = three_ranges()
  ranges[0].scale_tolerance = 0.005
  ranges[2].scale_tolerance = [0.0, 0.002, 0.02, 0.1][tolerance]
  ranges[2].noise = 2000.0
  var meter = Meter.new(ranges)
  meter.link_widest(F64(scatter) / 8000.0)

  sign = if is_upward { 1.0 } else { -1.0 }
  for step in 0..steps { meter.run_drifted(sign * F64(step) / F64(steps), 20) }
  meter.run_drifted(sign, 200)
  expect meter.scale_change(0).is_near(-0.005 * sign, 0.0005)
  expect meter.scale_change(1).is_near(0.02 * sign, 0.0005)

  for step in reverse 0..steps { meter.run_drifted(sign * F64(step) / F64(steps), 20) }
  meter.run_drifted(0.0, 200)
  expect meter.selector.calibrations()[2].comparisons == 1
  for range in 0..3 { expect meter.scale_change(range).abs() <= 0.0005 }
}

// The first comparison of the two finest trusts the link, so the drift is put on the wrong range
// until the tolerances correct that. Giving all of that correction back would leave half the drift.
test "a link that was stale from the start misleads only until it's compared again" {
  var ranges = three_ranges()
  ranges[0].scale_tolerance = each(0.02, 0.005)
  ranges[2].scale_tolerance = 0.0
  var meter = Meter.new(ranges)
  meter.link_widest(0.0)
  meter.run_drifted(-1.0, 200)
  meter.run_drifted(0.0, 200)
  drift = ranges[0].scale_tolerance + ranges[1].scale_tolerance
  expect meter.scale_change(0).is_near(meter.scale_change(1), 0.0005)
  expect meter.scale_change(0).abs() <= drift / 6.0

  _ = meter.run_to_cycle(20, cycle => varying(37 * cycle))
  for range in 0..2 { expect meter.scale_change(range).abs() <= 0.0005 }
}

test "a perfect meter that rests at 0 V between measurements keeps reading true" {
  var meter = Meter.new(two_ranges(), noise: 0.7)
  for cycles in [1000, 10_000] {
    expect 19.98 <= meter.run_to_cycle(cycles, _cycle => 0.0) <= 20.02
  }
}

// These are in counts of the second range.
const resting_levels = [0.0, 0.4, 7.0, -20.0, 100.0, 1500.0]

type RestingLevel = Int where 0 <= it < resting_levels.size
type Ratio = Int where 2 <= it <= 16

test "noise doesn't add up to a mismatch, wherever the signal rests" (
  level: RestingLevel,
  count: RangeCount,
  ratio: Ratio,
  seed: u32,
) {
  ranges = ranges_of(List.filled_by(count, i => 0.0001 * F64(ratio).powi(i)))
  var meter = Meter.new(ranges, noise: 0.7, seed: seed)
  _ = meter.run_to_cycle(1000, _cycle => resting_levels[level] * ranges[1].scale)
  for range in 0..count { expect meter.scale_change(range).abs() <= 0.0005 }
}

test "noise doesn't add up to a mismatch, when every pair of ranges is compared at one level" {
  var meter = Meter.new(three_ranges(), noise: 0.7)
  for _ in 0..100_000 {
    meter.switch_to(Size(meter.rng.below(3)))
    _ = meter.hold(0.5, 10)
  }

  for range in 0..3 { expect meter.scale_change(range).abs() <= 0.0002 }
}

// Noise on the widest range decides whether the first or the second comes next, so its readings
// are biased, and they're only a few counts. That used to part the scales by up to 4%.
test "a perfect meter keeps its scales when noise decides which range comes next" {
  (count, ratio, level) = each((4, 14.0, 7.0), (5, 7.0, 7.0), (5, 9.0, 0.4), (5, 14.0, 7.0))
  ranges = ranges_of(List.filled_by(count, i => 0.0001 * ratio.powi(i)))
  var meter = Meter.new(ranges, noise: 0.7, seed: 0)
  _ = meter.run_to_cycle(1000, _cycle => level * ranges[1].scale)
  volts = level * ranges[count - 1].scale
  for i, learned in meter.selector.calibrations() {
    value = (volts / ranges[i].scale - learned.zero) * learned.scale
    expect value.is_near(volts, 0.5 * ranges[count - 1].scale)
    expect meter.scale_change(i).abs() <= 0.0005
  }

  expect is_balanced(List.filled_by(count, i => (meter.scale_change(i), 0.02)))
}

type Tenths = Int where -60 <= it <= 60

// Few comparisons are kept here, so their noise may not average away. That's why the bound is
// looser than at other levels.
test "noise doesn't part the scales far, when the signal rests at the edge of any range" (
  count: RangeCount,
  ratio: Ratio,
  skipped: u8,
  offset: Tenths,
  seed: u32,
) {
  ranges = ranges_of(List.filled_by(count, i => 0.0001 * F64(ratio).powi(i)))
  steps = 1 + Int(skipped) % (count - 1)

  // This is the largest reading that fits the range that's so many steps finer.
  edge = 32_764.0 * 0.98 / (1.02 * 1.1) / F64(ratio).powi(steps) - 3.0
  var meter = Meter.new(ranges, noise: 0.7, seed: seed)
  _ = meter.run_to_cycle(500, _cycle => (edge + F64(offset) / 10.0) * ranges[1].scale)
  for range in 0..count { expect meter.scale_change(range).abs() <= 0.005 }
}

test "a perfect meter that's only compared at two quiet levels keeps reading true" {
  var meter = Meter.new(two_ranges())
  for cycles in [100, 1000] {
    expect 19.99 <= meter.run_to_cycle(cycles, cycle => [0.1234, 0.1306][cycle % 2]) <= 20.01
  }
}

type Levels = List<i16> where 1 <= it.size <= 6

test "rounding alone never changes a calibration, at any quiet levels" (
  levels: Levels,
  count: RangeCount,
  ratio: Ratio,
  seed: u32,
) {
  ranges = ranges_of(List.filled_by(count, i => 0.0001 * F64(ratio).powi(i)))
  var meter = Meter.new(ranges, seed: seed)
  signals = levels.map(level => (0.8 * F64(level) + meter.rng.float()) * 0.0001)
  for turn in 0..100 {
    _ = meter.hold(20_000.0 * ranges[count - 1].scale, 20)
    volts = signals[turn % signals.size]
    _ = meter.hold(volts, 60)
    for _ in 0..count {
      meter.switch_to(Size(meter.rng.below(count)))
      _ = meter.hold(volts, 10)
    }
  }

  learned = meter.selector.calibrations()
  expect learned[0].comparisons > 0
  for i, range in ranges {
    expect learned[i].scale == range.scale and learned[i].zero == 0.0
  }
}

test "a mismatch that's smaller than the rounding is still learned once it shows" {
  var meter = Meter.new(two_ranges(), noise: each(0.0, 0.7))
  meter.true_scales[1] = 0.001 * 1.0002
  _ = meter.run_to_cycle(2000, varying)
  expect (meter.scale_change(1) - meter.scale_change(0)).is_near(0.0002, 0.00005)
}

test "where each range has its zero makes no difference to what's learned" (
  offsets: [i16; 5],
  count: RangeCount,
  ratio: Ratio,
  seed: u32,
) {
  centered = ranges_of(List.filled_by(count, i => 0.0001 * F64(ratio).powi(i)))
  shifted = List.filled_by(count, i => Range {
    ..centered[i],
    zero: F64(offsets[i]),
    low_limit: centered[i].low_limit + offsets[i],
    high_limit: centered[i].high_limit + offsets[i],
  })

  var meters = [centered, shifted].map(ranges => Meter.new(ranges, noise: 0.7, seed: seed))
  for edit meter in meters {
    for edit scale in meter.true_scales { scale *= 1.0 + 0.01 * (2.0 * meter.rng.float() - 1.0) }
    _ = meter.run_to_cycle(
      60,
      cycle => resting_levels[cycle % resting_levels.size] * centered[1].scale,
    )
  }

  for i, expected in meters[0].selector.calibrations() {
    learned = meters[1].selector.calibrations()[i]
    expect learned.comparisons == expected.comparisons
    expect (learned.scale / expected.scale).is_near(1.0, 1e-9)
    expect learned.zero.is_near(expected.zero + F64(offsets[i]), 1e-6)
  }
}

// The signal falls by 0.9 counts of the narrow range a reading, which the wide one can hardly see.
test "a perfect meter that's slow to settle keeps reading true when it narrows on a falling signal" {
  ranges = two_ranges()
    .map(range => Range { ..range, low_limit: -2048, high_limit: 2047, settling: 100ms })

  var meter = Meter.new(ranges)
  for _ in 0..100 {
    _ = meter.hold(1.9, 110)
    start = 0.18 + 0.001 * meter.rng.float()
    for ms in 0..300 { _ = meter.hold(start - 0.000_09 * F64(ms), 1) }
  }

  expect meter.selector.calibrations()[0].comparisons > 0
  expect meter.hold(1.9, 110).value.is_near(1.9, 0.001)
}

// The wide range reads 123 and 131 nearly every time, while the narrow one's readings vary.
test "a perfect meter with a little noise keeps reading true at two small levels" {
  var meter = Meter.new(two_ranges())
  meter.signal_noise = 0.00005
  expect 19.99 <= meter.run_to_cycle(2000, cycle => [0.1234, 0.1306][cycle % 2]) <= 20.01
}

test "a large comparison now and then puts right what small ones got wrong" {
  var meter = Meter.new(two_ranges())
  meter.true_scales[1] = 0.00099
  for round in 1..=10 {
    _ = meter.run_to_cycle(200 * round - 1, cycle => [0.0103, 0.0402][cycle % 2])
    _ = meter.run_to_cycle(200 * round, _cycle => 2.5)
  }

  expect (meter.scale_change(1) - meter.scale_change(0)).is_near(-0.01, 0.0005)
}

test "a large comparison puts small ones right on a converter a fifth of a count from linear" {
  var meter = Meter.new(two_ranges(), noise: 0.7)
  meter.nonlinearity = 0.2
  _ = meter.run_to_cycle(2000, cycle => if cycle % 200 == 199 {
    2.5
  } else {
    [0.008, 0.023][cycle % 2]
  })

  expect 19.99 <= meter.hold(20.0, 10).value <= 20.01
}

// A few levels of up to 300 counts of the second range, in volts.
fn Meter.small_levels(edit self, count: Int) -> List<F64> {
  top = 300.0.pow(@rng.float()) * @described[1].scale
  List.filled_by(count, _ => top * (2.0 * @rng.float() - 1.0))
}

type LevelCount = Int where 1 <= it <= 6
type Hundredths = Int where 0 <= it <= 80

test "large comparisons find the scales, however many small ones come between them" (
  count: LevelCount,
  ratio: Ratio,
  noise: Hundredths,
  is_noise_in_signal: Bool,
  seed: u32,
) {
  var meter = Meter.new(ranges_of([0.0001, 0.0001 * F64(ratio)]), seed: seed)
  if is_noise_in_signal {
    meter.signal_noise = F64(noise) / 100.0 * 0.0001
  } else {
    meter.noise = F64(noise) / 100.0
  }

  for edit scale in meter.true_scales { scale *= 1.0 + 0.015 * (2.0 * meter.rng.float() - 1.0) }
  levels = meter.small_levels(count)
  _ = meter.run_to_cycle(1000, cycle => if cycle % 200 == 150 {
    2.5
  } else {
    levels[cycle % count]
  })

  learned = meter.selector.calibrations()
  errors = List.filled_by(2, i => learned[i].scale / meter.true_scales[i])
  expect errors[1].is_near(errors[0], 0.001)
}

// The first comparison of a level can still mislead, since it looks just like a mismatch.
test "few perfect meters move at all, when there's too little noise to vary the rounding" {
  (noise, signal_noise) = each((0.0, 0.00005), (0.0, 0.0001), (0.15, 0.0), (0.3, 0.0))
  var moved = 0
  for seed in 0..50 {
    var meter = Meter.new(two_ranges(), noise: noise, seed: u32(seed))
    meter.signal_noise = signal_noise
    levels = meter.small_levels(2)
    _ = meter.run_to_cycle(500, cycle => levels[cycle % 2])
    if meter.scale_change(1) != 0.0 { moved += 1 }
  }

  expect moved <= 5
}

// `run_to_cycle` counts cycles from 0, so the first is at 8 mV.
fn small_level(cycle: Int) -> F64 { [0.008, 0.023][cycle % 2] }

fn calibrated_then_small(cycle: Int) -> F64 {
  if cycle < 5 { 2.5 } else { small_level(cycle) }
}

test "a calibrated meter keeps reading true when it rests where it's a count from linear" {
  var meter = Meter.new(two_ranges(), noise: each(0.0, 0.7))
  meter.has_kinks = true
  for cycles in 1..=2000 {
    expect 19.97 <= meter.run_to_cycle(cycles, calibrated_then_small) <= 20.03
  }
}

test "a meter whose ranges are both a count from linear reads true between large comparisons" {
  var meter = Meter.new(two_ranges(), noise: 0.7)
  meter.nonlinearity = 1.0
  for cycles in 1..=2000 {
    high =
      meter.run_to_cycle(cycles, cycle => if cycle % 200 == 0 { 2.5 } else { small_level(cycle) })
    expect 19.97 <= high <= 20.03
  }
}

test "ranges that have met half way stay there while the meter rests" {
  var meter = Meter.new(two_ranges(), noise: 0.7)
  meter.has_kinks = true
  meter.true_scales[1] = 0.00099
  for cycles in 7..=2000 {
    expect 20.07 <= meter.run_to_cycle(cycles, calibrated_then_small) <= 20.13
  }
}

test "a drift after a long rest is followed at a level that's smaller than the calibration's" {
  var meter = Meter.new(two_ranges(), noise: 0.7)
  meter.has_kinks = true
  _ = meter.run_to_cycle(500, calibrated_then_small)
  meter.true_scales[1] = 0.00099
  for cycles in 511..=600 {
    expect 20.07 <= meter.run_to_cycle(cycles, _cycle => 1.0) <= 20.13
  }
}

test "with only small comparisons, the scales part by no more than the README says" {
  (bits, near_top, anywhere) = each((10, 0.016, 0.036), (12, 0.0055, 0.024), (16, 0.0004, 0.011))
  is_near_top = each(true, false)
  limit = 1 << (bits - 1)
  ranges = two_ranges().map(range => Range { ..range, low_limit: -limit, high_limit: limit - 1 })
  top = (0.85 * F64(limit) - 55.0) * ranges[0].scale
  for seed in 0..100 {
    var meter = Meter.new(ranges, noise: 0.7, seed: u32(seed))
    (first, second) = (meter.rng.float(), meter.rng.float())
    shares = if is_near_top { [1.0 - 0.05 * first, 0.05 * first - 1.0] } else { [first, second] }
    for cycle in 0..200 {
      _ = meter.hold(0.6 * F64(limit) * ranges[1].scale, 10)
      _ = meter.hold(top * shares[cycle % 2], 30)
      parting = (meter.scale_change(1) - meter.scale_change(0)).abs()
      expect parting <= if is_near_top { near_top } else { anywhere }
    }
  }
}
