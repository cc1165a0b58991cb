// Matches ranges at a large signal, and then compares them many times at small ones, on hardware
// that's anywhere within its tolerances and up to a count from linear.

import autorange { Range, Selector, Settings }
import math { tau }
import random

// How a range really behaves. It strays from a straight line in waves of about 30 counts.
data Converter { scale: F64, zero: F64 = 0.0, nonlinearity: F64 = 0.0, phase: F64 = 0.0 }

fn Converter.raw(self, signal: F64, noise: F64 = 0.0) -> Int {
  ideal = signal / @scale
  counts = ideal + @zero + @nonlinearity * (0.2 * ideal + @phase).sin() + noise
  counts.round().to_int_clamped(-32_768, 32_767)
}

type Rig {
  ranges: List<Range>,
  converters: List<Converter>,
  selector: Selector,
  // The standard deviation of a reading before it's rounded, in counts.
  noise: F64,
  rng: random.Rng,
  ms: Int = 0,
  // How far the signal moves for each reading, and how many readings' time a switch takes.
  speed: F64 = 0.0,
  pause_ms: Int = 0,
}

// The hardware starts out exactly as described, and the finest range has a scale of 1.
fn Rig.new(count: Int, ratio: Int, zero_tolerance: F64, noise: F64, seed: u32 = 1) -> Rig {
  ranges = List.filled_by(count, i => Range {
    scale: F64(ratio).powi(i),
    low_limit: -32_768,
    high_limit: 32_767,
    settling: 0s,
    zero_tolerance,
  })

  Rig {
    converters: ranges.map(range => Converter { scale: range.scale }),
    selector: Selector.new(ranges, Settings { hold: 1h }),
    ranges,
    noise,
    rng: random.new(seed),
  }
}

fn Rig.up_to(edit self, most: F64) -> F64 { most * (2.0 * @rng.float() - 1.0) }

// Switches to one range and then to another, with a signal that passes a level between the runs.
fn Rig.compare(edit self, from: Size, to: Size, signal: F64, times: Int = 1) {
  for _ in 0..times {
    middle = @ms + 8 + @pause_ms / 2
    for range in [from, to] {
      @selector.switched(range, @ms * 1ms)
      if range == to { @ms += @pause_ms }
      for _ in 0..8 {
        @ms += 1
        moved = signal + @speed * F64(@ms - middle)
        _ = @selector.read(@converters[range].raw(moved, @noise * @rng.normal()), @ms * 1ms)
      }
    }

    // A clipped reading keeps the next comparison's first run from being compared with this one's.
    _ = @selector.read(32_767, @ms * 1ms)
  }
}

// How far the next wider range reads above this one, in the wider one's counts.
fn Rig.seam(self, finer: Size, signal: F64) -> F64 {
  values = [finer, finer + 1].map(range => {
    learned = @selector.calibrations()[range]
    (F64(@converters[range].raw(signal)) - learned.zero) * learned.scale
  })

  (values[1] - values[0]) / @ranges[finer + 1].scale
}

type RangeCount = Int where 2 <= it <= 4
type Ratio = Int where 2 <= it <= 16
type Choice = Int where 0 <= it < 3

data Hardware { count: RangeCount, ratio: Ratio, zero_tolerance: Choice, noise: Choice, seed: u32 }

fn Hardware.rig(self) -> Rig {
  zero_tolerance = [2.0, 0.0, 10.0][@zero_tolerance]
  var rig = Rig.new(@count, @ratio, zero_tolerance, [0.0, 0.3, 0.7][@noise], @seed)
  for i in 0..@count {
    rig.converters[i] = Converter {
      scale: rig.ranges[i].scale * (1.0 + rig.up_to(0.015)),
      zero: rig.up_to(zero_tolerance),
      nonlinearity: 1.0,
      phase: rig.up_to(tau),
    }
  }

  rig
}

// Compares any two ranges, at any of a few levels.
fn Rig.rest(edit self, levels: [F64]) {
  from = Size(@rng.below(@ranges.size))
  to = (from + 1 + @rng.below(@ranges.size - 1)) % @ranges.size
  @compare(from, Size(to), levels[@rng.below(levels.size)])
}

// Some neighbors may never be matched, and the meter may have rested for a while beforehand.
fn expect_matches_to_last(
  hardware: Hardware,
  size: Choice,
  is_negative: Bool,
  is_unmatched: [Bool; 3],
  earlier_rests: u8,
) {
  var rig = hardware.rig()
  large = [25_000.0, 6000.0, 1800.0][size] * if is_negative { -1.0 } else { 1.0 }
  matched = [Size(0), 1, 2][..hardware.count - 1].filter(finer => not is_unmatched[finer])

  // The levels are up to a tenth of any match, and small for the finest range too.
  share = min(0.1 * rig.ranges[matched.first() else 0].scale, 0.45)
  top = share * large * 0.03.pow(rig.rng.float())
  levels = List.filled_by(2 + rig.rng.below(3), _ => rig.up_to(top))

  for _ in 0..earlier_rests { rig.rest(levels) }

  // These switches widen, since one that narrows is ignored near the edge of a third range.
  for _ in 0..3 {
    for finer in matched {
      rig.compare(finer, finer + 1, large * rig.ranges[finer].scale, times: 5)
    }
  }

  for _ in 0..600 {
    rig.rest(levels)
    for finer in matched {
      expect rig.seam(finer, large * rig.ranges[finer].scale).abs() <= 2.0
    }
  }
}

test "small signals never undo what a large comparison has shown" (
  hardware: Hardware,
  size: Choice,
  is_negative: Bool,
  is_unmatched: [Bool; 3],
  earlier_rests: u8,
) {
  expect_matches_to_last(hardware, size, is_negative, is_unmatched, earlier_rests)
}

// A line magnifies nonlinearity, so the match may itself be some counts out. It mustn't get worse.
fn expect_moving_match_to_last(
  hardware: Hardware,
  pause: Choice,
  speed: u8,
  is_large_moving: Bool,
) {
  var rig = Hardware { ..hardware, count: 2 }.rig()
  rig.selector = Selector.new(rig.ranges, Settings { hold: 1h, is_smooth: true })
  rig.pause_ms = [2, 20, 100][pause]
  pace = F64(speed) / 16.0
  if is_large_moving { rig.speed = pace }
  rig.compare(0, 1, 25_000.0, times: 5)
  if rig.selector.calibrations()[0].comparisons == 0 { return }

  matched = rig.seam(0, 25_000.0)
  top = 2500.0 * 0.03.pow(rig.rng.float())
  levels = List.filled_by(2 + rig.rng.below(3), _ => rig.up_to(top))
  for _ in 0..600 {
    rig.speed = if rig.rng.chance(0.5) { pace } else { -pace }
    rig.rest(levels)
    expect rig.seam(0, 25_000.0).abs() <= max(2.0, matched.abs() + 0.5)
  }
}

test "small signals that move never undo a match" (
  hardware: Hardware,
  pause: Choice,
  speed: u8,
  is_large_moving: Bool,
) {
  expect_moving_match_to_last(hardware, pause, speed, is_large_moving)
}

test "a small signal whose runs happen to look quiet doesn't undo a match, across a long switch" {
  hardware = Hardware { count: 2, ratio: 15, zero_tolerance: 1, noise: 2, seed: 9 }
  expect_moving_match_to_last(hardware, 2, 0, false)
}

test "small signals don't undo a match when their contradictions pass for a drift" {
  hardware = Hardware { count: 4, ratio: 3, zero_tolerance: 1, noise: 0, seed: 8 }
  expect_matches_to_last(hardware, 2, false, [true, true, false], 153)
}

// The wider range is a count out at the small signals, and may be a count out the other way at the
// large ones.
test "small signals undo neither of two levels that were matched" (
  noise: Choice,
  size: Choice,
  other: Choice,
  is_high: Bool,
  is_out_at_both: Bool,
  seed: u32,
) {
  var rig = Rig.new(2, 10, 2.0, [0.0, 0.3, 0.7][noise], seed)
  large = [25_000.0, 6000.0, 1800.0][size]
  levels = [large, large * [-1.0, -0.4, 0.4][other]]
  at_small = if is_high { 1.0 } else { -1.0 }
  at_large = if is_out_at_both { -at_small } else { 0.0 }
  rig.converters[1].zero = at_large
  for level in levels { rig.compare(1, 0, level, times: 5) }

  rig.converters[1].zero = at_small
  rests = List.filled_by(2, _ => rig.up_to(0.04 * large))
  for _ in 0..600 { rig.rest(rests) }
  rig.converters[1].zero = at_large
  for level in levels { expect rig.seam(0, level).abs() <= 2.0 }
}

test "the two finest ranges don't part from the widest at signals that are small for that" (
  hardware: Hardware,
) {
  var rig = Hardware { ..hardware, count: 3 }.rig()
  large = 25_000.0 * rig.ranges[1].scale
  rig.compare(2, 1, large, times: 10)
  top = min(0.1 * large, 11_000.0) * 0.03.pow(rig.rng.float())
  levels = List.filled_by(2, _ => top * (1.0 - 0.2 * rig.rng.float()))
  for turn in 0..600 { rig.compare(1, 0, levels[turn % 2]) }
  expect rig.seam(1, large).abs() <= 2.0
}

fn calibrated(zero_tolerance: F64, noise: F64) -> Rig {
  var rig = Rig.new(2, 10, zero_tolerance, noise)
  rig.compare(1, 0, 25_000.0, times: 5)
  rig
}

test "a larger step at a small signal is learned, and the match stays" {
  (tolerance, step) = each((2.0, 2.0), (2.0, -2.0), (10.0, 3.0), (10.0, -9.0))
  var rig = calibrated(tolerance, noise: each(0.0, 0.7))
  level = each(0.0, 230.0, -2500.0)
  rig.compare(1, 0, level, times: each(0, 200))
  rig.converters[1].zero = step
  rig.compare(1, 0, level, times: 60)
  expect rig.seam(0, level).abs() <= 1.5
  rig.converters[1].zero = 0.0
  expect rig.seam(0, 25_000.0).abs() <= 2.0
}

test "with a match on each side of 0, a step is learned once nonlinearity can't explain it" {
  var rig = calibrated(10.0, noise: each(0.0, 0.7))
  rig.compare(1, 0, -25_000.0, times: 5)
  rig.converters[1].zero = each(5.0, -9.0)
  level = each(0.0, 230.0, -2500.0)
  rig.compare(1, 0, level, times: 60)
  expect rig.seam(0, level).abs() <= 3.3
}

test "a drift that only small signals show is followed, once the zeros can't explain it" {
  var rig = calibrated(each(0.0, 2.0), noise: each(0.0, 0.7))
  rig.converters[1].scale *= each(0.975, 1.025)
  for _ in 0..100 {
    for level in [2400.0, 0.0] { rig.compare(1, 0, level) }
  }

  // The drift was 62 counts at the large signal, where rounding at the small ones is worth 16.
  expect rig.seam(0, 2400.0).abs() <= 1.0 and rig.seam(0, 25_000.0).abs() <= 16.0
}

test "a drift is followed between two ranges that are only matched through a third" {
  var rig = Rig.new(3, 10, 2.0, noise: each(0.0, 0.7))
  rig.compare(1, 2, 250_000.0, times: 5)
  rig.compare(0, 1, 25_000.0, times: 5)
  rig.converters[2].scale *= each(0.97, 1.03)
  rig.compare(2, 0, 24_000.0, times: 100)
  expect (rig.seam(0, 24_000.0) / 10.0 + rig.seam(1, 24_000.0)).abs() <= 1.5
}

test "a signal that moves during a small comparison now and then isn't taken for a drift" {
  var rig = calibrated(2.0, noise: each(0.0, 0.7))
  running = each(1, 4)
  for _ in 0..50 {
    rig.converters[1].zero = 7.0
    rig.compare(1, 0, 2400.0, times: running)
    rig.converters[1].zero = 0.0
    rig.compare(1, 0, 2400.0, times: 3)
    expect rig.seam(0, 25_000.0).abs() <= 2.0
  }
}

test "a large comparison that's in great doubt doesn't outweigh good small ones" {
  var rig = Rig.new(2, 10, 2.0, noise: 0.0)
  rig.ranges[1].noise = 400.0
  rig.selector = Selector.new(rig.ranges, rig.selector.settings)
  for (range, raw, scatter) in [(1, 2530, 160), (0, 25_000, 0)] {
    rig.selector.switched(range, rig.ms * 1ms)
    for i in 0..8 {
      rig.ms += 1
      _ = rig.selector.read(raw + scatter * [1, -1, -1, 1][i % 4], rig.ms * 1ms)
    }
  }

  _ = rig.selector.read(32_767, rig.ms * 1ms)
  expect rig.seam(0, 25_000.0).abs() > 10.0
  rig.noise = 0.7
  for _ in 0..100 {
    for level in [2400.0, 0.0] { rig.compare(1, 0, level) }
  }

  expect rig.seam(0, 25_000.0).abs() <= 2.0
}

test "coarse hardware goes on learning its zeros from the smallest signals" {
  var rig = Rig.new(2, 10, 2.0, noise: 0.7)
  rig.converters[1].zero = 1.0
  for _ in 0..300 {
    for level in [1500.0, 0.0] { rig.compare(1, 0, level) }
  }

  expect rig.seam(0, 0.0).abs() <= 0.1 and rig.seam(0, 1500.0).abs() <= 0.1
}
