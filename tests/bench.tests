// Runs the selector in a closed loop with simulated hardware, and compares its values with the true
// signal. The hardware is mismatched and noisy, rings after a switch, and may buffer its readings.

import autorange { Range, Reading, Selector, Settings, Widening }
import math { tau }
import random

const limit = 32_767
const settling_ms = 4

// The narrowest range is the reference.
fn described() -> List<Range> {
  var ranges = [1.0, 8.0, 64.0, 512.0].map(scale => Range {
    scale,
    low_limit: -limit,
    high_limit: limit,
    settling: settling_ms * 1ms,
  })

  ranges[0] = Range { ..ranges[0], scale_tolerance: 0.0, zero_tolerance: 0.0 }
  ranges
}

data Sample { signal: F64, range: Size, raw: Int, ms: Int, is_ringing: Bool }

type Bench {
  selector: Selector,
  rng: random.Rng,
  true_scales: List<F64>,
  true_zeros: List<F64>,
  // How many readings the hardware holds back before the selector sees them.
  lag: Size,
  buffer: Deque<Sample> = Deque(),
  range: Size = 0,
  ms: Int = 0,
  switched_at: Duration = 0s,
  switch_count: Int = 0,
}

type Lag = Int where 0 <= it <= 20

fn Bench.new(seed: u32, lag: Lag, widening: Widening = :next) -> Bench {
  var rng = random.new(seed)
  ranges = described()
  Bench {
    selector: Selector.new(ranges, Settings { hold: 50ms, widening }),
    true_scales: ranges.map(
      range => range.scale * (1.0 + range.scale_tolerance * (2.0 * rng.float() - 1.0))
    ),
    true_zeros: ranges.map(range => range.zero_tolerance * (2.0 * rng.float() - 1.0)),
    rng,
    lag,
  }
}

// Runs for a millisecond, and returns the sample that came out of the buffer with its reading.
fn Bench.step(edit self, signal: F64) -> (Sample, Reading)? {
  if @selector.requested is some(range) {
    @range = range
    @switched_at = @ms * 1ms + 500us  // This is between two samples.
    @switch_count += 1
    @selector.switched(range, @switched_at)
  }

  @ms += 1
  is_ringing = @ms * 1ms - @switched_at < settling_ms * 1ms
  noise = @rng.normal() * if is_ringing { 20_000.0 } else { 0.7 }
  counts = signal / @true_scales[@range] + @true_zeros[@range] + noise
  raw = counts.round().to_int_clamped(-limit, limit)
  @buffer.push_back(Sample { signal, range: @range, raw, ms: @ms, is_ringing })
  if @buffer.size <= @lag { return none }

  sample = try @buffer.pop_front()
  reading = @selector.read(sample.raw, sample.ms * 1ms)
  expect reading.range == sample.range
  expect (reading.status == :valid) == (not sample.is_ringing and sample.raw.abs() < limit)
  (sample, reading)
}

// Holds a signal long enough for the selector to find its range, and returns the last reading.
fn Bench.dwell(edit self, signal: F64) -> Reading {
  for _ in 0..300 { _ = @step(signal) }
  (_, reading) = @step(signal) else panic("the buffer is full by now")
  reading
}

// The signals that nearly fill each range, from the narrowest to the widest.
const nearly_full = [25_000.0, 200_000.0, 1_600_000.0, 12_800_000.0]

test "a steady signal ends up on the finest range that holds it" (
  seed: u32,
  lag: Lag,
  widening: Widening,
) {
  var bench = Bench.new(seed, lag, widening)
  for range in [0, 3, 1, 2, 0, 2, 3, 0] {
    reading = bench.dwell(nearly_full[range] * if bench.rng.chance(0.5) { 1.0 } else { -1.0 })
    expect reading.range == range and reading.status == :valid
  }
}

fn Bench.expect_to_calibrate(edit self) {
  // One round leaves about 0.015% of noise, and three leave about half of that.
  for _ in 0..3 {
    for size in [1.0, -0.3, 0.6, -1.0] {
      for range in reverse 0..4 { _ = @dwell(nearly_full[range] * size) }
    }
  }

  for signal in nearly_full { expect (@dwell(signal).value / signal).is_near(1.0, 0.0005) }
}

test "mismatches of up to 2% shrink to under 0.05%" (seed: u32, lag: Lag) {
  var bench = Bench.new(seed, lag)
  bench.expect_to_calibrate()
}

test "a range that's near the edge of its tolerance doesn't spoil its neighbor" {
  var bench = Bench.new(2_972_476_969, 0)  // The third range is 1.97% low.
  bench.expect_to_calibrate()
}

test "hardware that's at the very edge of every tolerance is calibrated" {
  var bench = Bench.new(1, 0)
  bench.true_scales = [
    1.0,
    8.0 * each(0.98, 1.02),
    64.0 * each(0.98, 1.02),
    512.0 * each(0.98, 1.02),
  ]
  bench.true_zeros = [0.0, 2.0, -2.0, each(-2.0, 2.0)]
  bench.expect_to_calibrate()
}

// A peak that's within the noise of fitting may be narrowed on at any time, but only once.
fn Bench.expect_not_to_hunt(edit self) {
  // This is near the boundary between two ranges, where a selector would be likeliest to hunt.
  amplitude = F64(limit) * 8.0 * (0.8 + 0.3 * @rng.float())
  for ms in 0..500 { _ = @step(amplitude * (F64(ms) * tau / 40.0).sin()) }
  (range, switch_count) = (@range, @switch_count)
  for ms in 500..1500 {
    (_, reading) = @step(amplitude * (F64(ms) * tau / 40.0).sin()) else continue
    expect reading.status != :clipped
  }

  expect (range, @range, @switch_count - switch_count) is (1, 1, 0) | (2, 2, 0) | (2, 1, 1)
}

test "a swinging signal doesn't switch back and forth" (seed: u32, lag: Lag) {
  var bench = Bench.new(seed, lag)
  bench.expect_not_to_hunt()
}

test "a peak that only just fits is narrowed on late, and stays there" {
  var bench = Bench.new(4_212_819_157, 0)
  bench.expect_not_to_hunt()
  expect bench.range == 1
}

test "whatever the signal does, a valid value is near it" (
  seed: u32,
  lag: Lag,
  widening: Widening,
) {
  var bench = Bench.new(seed, lag, widening), signal = 0.0
  for _ in 0..3000 {
    // Small steps during a switch are the likeliest to mislead the calibration.
    if bench.rng.chance(0.01) {
      signal = bench.rng.normal() * 10.0.pow(8.0 * bench.rng.float())
    }

    if bench.rng.chance(0.05) { signal *= 1.0 + 0.01 * bench.rng.normal() }
    (sample, reading) = bench.step(signal) else continue

    // The truth and the calibration can be at opposite ends of the tolerances, and there's noise.
    allowed = 0.041 * sample.signal.abs() + 10.0 * bench.true_scales[sample.range]
    if reading.status == :valid { expect reading.value.is_near(sample.signal, allowed) }
  }
}
