// Runs a simulated voltmeter on signals that move across its ranges.

import autorange { Range, Selector, Settings }
import random
import ./fixtures { ranges_of, three_ranges, two_ranges }
import ./voltmeter { Meter, sine }

const early = Settings { hold: 10ms, widen_at: 0.8 }
const following = Settings { ..early, is_smooth: true }

// The signal is 2 counts short of the mark after 150 ms, and its creep is in counts for each
// reading. It's never compared on the way down, so nothing hides what the mark would teach.
test "the noise that carries a reading past a mark doesn't add up to a mismatch" {
  ranges = ranges_of([0.0001, each(0.0002, 0.001)], each(2ms, 20ms, 100ms))
  (creep, sign) = each((0.0, 1.0), (0.05, -1.0), (0.3, 1.0))
  var meter = Meter.new(ranges, early, noise: 1.0), widened = 0
  for _ in 0..100 {
    start = meter.ms
    meter.switch_to(0)
    last = meter.run_to_ms(start + 400, seconds => {
      sign * 0.0001 * (26_212.0 + creep * (1000.0 * seconds - F64(start + 150)))
    })

    widened += last.range
    _ = meter.read(_seconds => 1000.0)
  }

  expect widened == 100 and meter.apart() == 0.0
}

test "a real mismatch is still learned where a noisy signal creeps past a mark" (seed: u32) {
  var meter = Meter.new(two_ranges(), early, noise: 0.7, seed: seed)
  meter.true_scales[1] = 0.00099
  meter.switch_to(0)
  _ = meter.run_to_ms(1000, seconds => 2.62 + 0.005 * seconds)
  expect meter.comparisons() == [1, 1] and meter.apart() <= 0.001
}

fn rising(seconds: F64) -> F64 { 2.0 + seconds }

// The second range reads 1% high.
fn mismatched(settings: Settings, settling: Duration = 2ms) -> Meter {
  var meter = Meter.new(two_ranges(settling), settings)
  meter.true_scales[1] = 0.00099
  meter.switch_to(0)
  meter
}

test "a rising signal never clips, and the ranges are matched on its way" {
  var meter = mismatched(following)
  last = meter.run_to_ms(3000, rising)
  expect meter.clipped == 0 and meter.comparisons() == [1, 1]
  expect last.status == :valid and 5.02 <= last.value <= 5.03
}

test "a rising signal isn't matched with only one of widen_at and is_smooth" {
  (settings, clipped) = each((early, 0), (Settings { ..following, widen_at: none }, 1))
  var meter = mismatched(settings)
  expect meter.run_to_ms(3000, rising).value.is_near(5.051, 1e-9)
  expect meter.clipped == clipped and meter.comparisons() == [0, 0]
}

test "one reading that's off the line spoils the comparison" {
  var meter = mismatched(following), valid = 0
  while valid < 3 {
    reading = meter.read(rising)
    if reading.range == 1 and reading.status == :valid { valid += 1 }
  }

  _ = meter.read(seconds => rising(seconds) + 20.0 * 0.00099)
  expect meter.run_to_ms(3000, rising).value.is_near(5.051, 1e-9)
  expect meter.comparisons() == [0, 0]
}

test "with no share, a smooth signal is compared when it narrows or is switched by hand" {
  var meter = mismatched(Settings { ..following, widen_at: none })
  _ = meter.run_to_ms(100, rising)
  meter.switch_to(1)
  _ = meter.run_to_ms(111, rising)
  expect meter.comparisons() == [1, 1] and meter.apart() <= 0.001
  expect meter.run_to_ms(200, rising).range == 0 and meter.comparisons() == [2, 2]
}

// Goes evenly from 0 to 1 and back in each cycle.
fn triangle(cycles: F64) -> F64 { 1.0 - (1.0 - 2.0 * (cycles - cycles.floor())).abs() }

// It grows from 0.5 V to 200 V in 10 s, and falls back the same way.
fn sweeping(seconds: F64) -> F64 { 0.5 * 400.0.pow(triangle(seconds / 20.0)) }

fn swept(settings: Settings, seed: u32) -> Meter {
  var meter = Meter.new(three_ranges(), settings, noise: 0.7, seed: seed)
  meter.true_scales = [0.0001, 0.001012, 0.00989]
  _ = meter.run_to_ms(39_999, sweeping)
  meter
}

test "sweeps across three ranges match them all, without a clip" (seed: u32) {
  var meter = swept(following, seed)
  while meter.ms < 60_000 {
    _ = meter.read(sweeping)
    expect meter.apart() <= 0.002
  }

  expect meter.clipped == 0
}

test "without widen_at or is_smooth, sweeps clip and teach nothing" {
  var meter = swept(Settings { hold: 10ms }, 1)
  _ = meter.run_to_ms(60_000, sweeping)
  expect meter.clipped == 6 and meter.apart().is_near(0.023, 0.0005)
}

// The longer periods bend by about as much as the noise can hide.
test "a sine wave's bend doesn't add up to a mismatch" {
  period = each(1.5, 2.0, 2.5, 3.0, 4.0)
  var meter = Meter.new(two_ranges(20ms), following, noise: 0.7, seed: u32(each(0..4)))
  _ = meter.run_to_ms(15_000, seconds => sine(seconds, 3.0, period))
  expect meter.furthest_apart(150_000, seconds => sine(seconds, 3.0, period)) <= 0.001
}

test "a mismatch that's larger than a sine wave's bend could explain is learned" (seed: u32) {
  var meter = Meter.new(two_ranges(20ms), following, noise: 0.7, seed: seed)
  meter.true_scales = [0.0001 * 1.01, 0.001 * 0.99]
  _ = meter.run_to_ms(5000, seconds => sine(seconds, 3.0, 2.0))
  expect meter.apart() <= 0.004
}

// The peaks are from just past the mark to well beyond it. The ranges have been matched already.
test "a sweep that turns round while the new range settles doesn't add up to a mismatch" {
  peak = 2.625 + 0.01 * F64(each(0..12))
  var meter = mismatched(following, 20ms)
  _ = meter.run_to_ms(20_000, seconds => 2.0 + triangle(seconds / 2.0))
  expect meter.apart() <= 0.001
  expect meter.furthest_apart(50_000, seconds => 2.0 + (peak - 2.0) * triangle(seconds / 0.5))
    <= 0.001
}

type Choice = Int where 0 <= it < 3

test "rounding alone never changes a calibration, on any quiet sweep" (
  settling: Choice,
  ratio: Choice,
  period_ms: u16,
) {
  ranges = ranges_of([0.0001, [0.001, 0.0002, 0.0016][ratio]], [2ms, 20ms, 100ms][settling])
  var meter = Meter.new(ranges, following)
  period = 1.0 + F64(period_ms) / 8000.0
  expect meter.furthest_apart(10_000, seconds => 2.0 + triangle(seconds / period)) == 0.0
}

test "a quiet sweep that repeats is only learned from once at each level" {
  var meter = mismatched(following, each(2ms, 20ms))
  _ = meter.run_to_ms(40_000, seconds => 2.0 + triangle(seconds / 1.9))
  expect 2 <= meter.comparisons()[0] <= 4
}

test "a signal that stands still is learned from much the same with is_smooth as without" {
  var meters = [following, early].map(settings => mismatched(settings, 20ms))
  for edit meter in meters {
    for volts in [2.5, 0.0103, -1.0] {
      meter.switch_to(1)
      _ = meter.run_to_ms(meter.ms + 100, _seconds => volts)
    }
  }

  expect meters[0].comparisons() == meters[1].comparisons() and meters[0].apart() <= 0.0005
}

// Switches to the wider range by hand every 300 ms or so, and lets it narrow again.
fn Meter.switch_by_hand(edit self, times: Int, signal: fn(F64) -> F64) -> F64 {
  var furthest = 0.0
  for _ in 0..times {
    @switch_to(1)
    furthest = max(furthest, @furthest_apart(@ms + 275 + @rng.below(50), signal))
  }

  furthest
}

// The slopes are the same on each side of a zero crossing, and both may be 0 around a peak.
test "a quiet sine wave changes no calibration, wherever in its cycle the switches come" (
  settling: Choice,
  peak: u8,
  slowness: u8,
  seed: u32,
) {
  settling_ms = [100, 20, 2][settling]
  period = 0.01 * F64(settling_ms + 8) * (1.0 + F64(slowness) / 32.0)
  var meter = Meter.new(two_ranges(settling_ms * 1ms), following, seed: seed)
  expect meter.switch_by_hand(40, seconds => sine(seconds, 0.3 + F64(peak) / 50.0, period)) == 0.0
}

test "a sine wave that looks still on both sides of a switch changes no calibration" {
  var meter = Meter.new(two_ranges(100ms), following)
  _ = meter.switch_by_hand(500, seconds => sine(seconds, 0.36, 4.59))
  expect meter.comparisons()[0] > 0 and meter.apart() == 0.0
}

test "a noisy sine wave that crosses zero while a range settles doesn't add up to a mismatch" {
  (settling, period) = each((20ms, 0.43), (50ms, 0.69), (100ms, 1.12))
  var meter = Meter.new(two_ranges(settling), following, noise: 0.7, seed: u32(each(0..3)))
  expect meter.switch_by_hand(200, seconds => sine(seconds, 1.5, period)) <= 0.001
}

// It may be the wider range's line that's wrong, and not the finer one's.
test "a sweep that turns round just before the second run isn't taken for a mismatch" {
  var meter = mismatched(following, 100ms)
  _ = meter.run_to_ms(1000, rising)
  matched = meter.apart()
  peak = 2.69 + 0.005 * F64(each(0..8))
  _ = meter.run_to_ms(20_000, seconds => peak - 2.0 * (1.0 - triangle(seconds / 4.0)))
  expect matched <= 0.001 and meter.apart() <= 0.003
}

fn to_and_fro(seconds: F64) -> F64 { 2.0 + triangle(seconds / 2.0) }

test "moving comparisons share a mismatch by the tolerances, and stay within them" {
  (tolerance, share) = each((0.02, 0.5), (0.01, 0.2), (0.0, 0.0))
  var ranges = two_ranges()
  ranges[0].scale_tolerance = tolerance
  var meter = Meter.new(ranges, following, noise: 0.7)
  meter.true_scales[1] = 0.00099
  _ = meter.run_to_ms(60_000, to_and_fro)
  learned = meter.selector.calibrations()
  expect (learned[0].scale / 0.0001 - 1.0).is_near(0.01 * share, 0.05 * share * 0.01)
  expect meter.apart() <= 0.001
}

test "on a moving signal, a stray comparison is ignored, and a drift is followed" {
  var meter = mismatched(following)
  meter.noise = 0.7
  _ = meter.run_to_ms(20_000, to_and_fro)
  learned = copy meter.selector.calibrations()
  meter.true_scales[1] = 0.001
  _ = meter.run_to_ms(21_000, to_and_fro)
  expect meter.selector.calibrations() == learned
  _ = meter.run_to_ms(40_000, to_and_fro)
  expect meter.apart() <= 0.001
}

test "a moving signal is learned from when its readings come at an uneven pace" (seed: u32) {
  var meter = mismatched(following)
  meter.rng = random.new(seed)
  while meter.ms < 3000 {
    _ = meter.read(rising)
    meter.ms += meter.rng.below(2 + 3 * meter.range)
  }

  expect meter.comparisons() == [1, 1] and meter.apart() <= 0.001
}

// The readings are on a line of any steepness, at any pace, and two runs may be ages apart.
test "no straight runs upset the arithmetic, on the largest and smallest ranges" (
  runs: List<(Choice, Choice, i32, Choice)>,
  size: Choice,
) {
  limit = 1 << 48
  finest = [1e-30, 1.0, 1e29][size]
  ranges = [finest, 9.0 * finest].map(scale => Range {
    scale,
    low_limit: -limit,
    high_limit: limit,
    settling: 0s,
  })

  var selector = Selector.new(ranges, following), now = 0s
  for i, (pause, pace, level, steepness) in runs.first_items(40) {
    selector.switched(i % 2, now)
    now += [1us, 1s, 1_000_000h][pause]
    for step in 0..8 {
      raw = (Int(level) * 50_000 + step * [0, 9, 9 << 40][steepness]) / [1, 9][i % 2]
      now += [1us, 1ms, 1000h][pace]
      expect selector.read(raw, now).value.is_finite()
    }
  }
}

test "a ramp is learned from at the speeds that the README gives" {
  (settling, speed) = each((2ms, 0.1), (2ms, 10.0), (2ms, 200.0), (20ms, 1.0), (20ms, 50.0))
  var meter = mismatched(following, settling)
  meter.noise = each(0.0, 0.7)
  while meter.read(seconds => speed * seconds).value < 20.0 {}
  expect meter.clipped == 0 and meter.comparisons() == [1, 1] and meter.apart() <= 0.002
}

test "a fast ramp on hardware that's as described is counted, and changes nothing" {
  var meter = Meter.new(two_ranges(each(2ms, 20ms, 100ms)), following, noise: each(0.0, 0.7))
  meter.switch_to(0)
  speed = each(1.0, 5.0, 20.0)
  while meter.read(seconds => speed * seconds).value < 20.0 {}
  expect meter.comparisons() == [1, 1] and meter.apart() == 0.0
}

// The runs on each side of the peak are both steady.
test "without the smooth setting, a peak that just reaches a mark isn't taken for a mismatch" {
  (settling, period) = each((2ms, 1.0), (20ms, 2.0), (20ms, 3.0), (100ms, 5.0))
  var meter = Meter.new(two_ranges(settling), early, noise: each(0.0, 0.7))
  expect meter.furthest_apart(60_000, seconds => sine(seconds, 2.6215, period)) == 0.0
}
