import random
import ../tests/fixtures { ranges_of }

const ten_to_one = ranges_of([1.0, 10.0], 0s, -1000, 1000)

// Passes in readings at an even pace, and returns the comparisons that they led to.
fn Watcher.feed(
  edit self,
  range: Size,
  raws: [Int],
  from: Duration,
  step: Duration = 1ms,
) -> List<Comparison> {
  var found = List<Comparison>()
  for i, raw in raws {
    observation = Observation { raw, at: from + i * step, range, is_settled: true }
    if @add(observation, ten_to_one) is some(comparison) { found.push(comparison) }
  }

  found
}

test "the last run before a switch is compared with the first one after it, once" {
  var watcher = Watcher.new(3)
  expect watcher.feed(1, [900, 10, 50, 50, 50], 0s).is_empty()
  [found] = watcher.feed(0, [504, 507, 504, 600, 600, 600], 10ms) else panic("expected one")
  expect found.before == Level { range: 1, raw: 50.0 }
  expect found.after.range == 0 and found.after.raw.is_near(505.0, 1e-9)
}

test "a comparison is noisy if the readings vary on either range" {
  (before, after) = (each(50, 51), each(500, 501))
  var watcher = Watcher.new(3)
  _ = watcher.feed(1, [50, 50, before], 0s)
  [found] = watcher.feed(0, [500, after, 500], 10ms) else panic("expected one")
  expect found.is_noisy == (before != 50 or after != 500)
}

test "a comparison's scatter is that of the wider range, whichever comes first" {
  runs: [List<Int>; 2] = [[497, 503, 500], [49, 51, 50]]
  first = Size(each(0, 1))
  var watcher = Watcher.new(3)
  _ = watcher.feed(first, runs[first], 0s)
  [found] = watcher.feed(1 - first, runs[1 - first], 10ms) else panic("expected one")
  expect found.scatter == 1.0
}

test "both runs have to be long enough and steady" {
  (before, after) = each(([50, 50, 59], [500, 500, 500]), ([50, 50, 50], [500, 491, 500]))
  var watcher = Watcher.new(3)
  _ = watcher.feed(1, before, 0s)
  expect watcher.feed(0, after, 10ms).is_empty()
  expect watcher.feed(0, [500, 500, 500], 20ms).is_empty()

  _ = watcher.feed(1, [50, 50], 30ms)
  expect watcher.feed(0, [500, 500, 500], 40ms).is_empty()
}

test "a run may span exactly as much as its own range's noise" {
  var ranges = ten_to_one, watcher = Watcher.new(2), is_compared = false
  ranges[1].noise = 3.0
  (wide_span, narrow_span) = (each(3, 4), each(8, 9))
  for i, (range, raw) in [(1, 50), (1, 50 + wide_span), (0, 500), (0, 500 + narrow_span)] {
    observation = Observation { raw, at: i * 1ms, range, is_settled: true }
    is_compared = watcher.add(observation, ranges) is not none
  }

  expect is_compared == (wide_span == 3 and narrow_span == 8)
}

test "an interruption separates the runs on each side of it" {
  var watcher = Watcher.new(3)
  _ = watcher.feed(1, [50, 50, 50], 0s)
  _ = watcher.feed(0, [500, 500][..each(0..=2)], 10ms)
  watcher.interrupt()
  expect watcher.feed(0, [500, 500, 500], 20ms).is_empty()
}

test "a slow drift isn't mistaken for a mismatch" {
  // The signal is 500 at 1ms, and rises by 1 each millisecond.
  var watcher = Watcher.new(3)
  _ = watcher.feed(1, [50, 50, 50], 0s)
  [found] = watcher.feed(0, [519, 520, 521], 20ms) else panic("expected one")
  expect found.after.raw == 520.0 and (10.0 * found.before.raw).is_near(520.0, 2.5)

  watcher = Watcher.new(3)
  _ = watcher.feed(0, [499, 500, 501], 0s)
  [widened] = watcher.feed(1, [52, 52, 52], 20ms) else panic("expected one")
  expect widened.before.raw == 500.0 and (10.0 * widened.after.raw).is_near(500.0, 2.5)
}

test "the wait between two runs has to be under 30 times as long as the shorter one" {
  (old_step, new_step) = each((1ms, 1ms), (1ms, 1h), (1h, 1ms), (1h, 1h))
  (short_by, is_compared) = each((1us, true), (0us, false))
  var watcher = Watcher.new(3, is_smooth: each(false, true))
  _ = watcher.feed(1, [50, 50, 50], -2 * old_step, old_step)
  wait = 60 * min(old_step, new_step) - short_by
  expect watcher.feed(0, [500, 500, 500], wait, new_step).is_empty() != is_compared
}

test "runs that take no time aren't known to be steady" {
  var watcher = Watcher.new(3)
  _ = watcher.feed(1, [50, 50, 50], 0s, step: 0s)
  expect watcher.feed(0, [500, 500, 500], 10ms, step: 0s).is_empty()
}

type Ratio = Int where 2 <= it <= 16
type Pause = Int where 0 <= it <= 200

// These are in hundredths of a count of the finer range, and a drift is for each reading.
type Drift = Int where -90 <= it <= 90
type Noise = Int where 0 <= it <= 100

// What's left of a drift is the same every time, so no number of comparisons would average it away.
test "on average a drift leaves no difference, however little of it the wider range can see" (
  drift: Drift,
  pause: Pause,
  ratio: Ratio,
  noise: Noise,
  is_noise_in_signal: Bool,
  is_narrowing: Bool,
) {
  var ranges = ten_to_one, rng = random.new(1), total = 0.0, weight = 0.0
  ranges[1].scale = F64(ratio)
  order: [Size; 2] = if is_narrowing { [1, 0] } else { [0, 1] }
  for _ in 0..1000 {
    var watcher = Watcher.new(8)
    start = 400.0 + F64(ratio) * rng.float()
    for i in 0..16 {
      (range, ms) = (order[i / 8], i + i / 8 * pause)
      scale = ranges[range].scale
      error = F64(noise) * rng.normal() * if is_noise_in_signal { 1.0 } else { scale }
      raw = ((start + (F64(drift * ms) + error) / 100.0) / scale).round().to_int_clamped(-999, 999)
      observation = Observation { raw, at: ms * 1ms, range, is_settled: true }
      Comparison { before, after, variance, .. } = watcher.add(observation, ranges) else continue
      total += (after.raw * scale - before.raw * ranges[before.range].scale) / variance
      weight += 1.0 / variance
    }
  }

  // That's four standard errors, and a fortieth of a count for each reading between the runs.
  expect weight > 0.0
  expect (total / weight).abs() <= 4.0 / weight.sqrt() + 0.025 * F64(8 + pause)
}

// Returns the comparison of two runs of a smooth signal, which start 20 ms apart.
fn smoothly(first: Size, before: [Int], after: [Int]) -> Comparison? {
  var watcher = Watcher.new(RunLength(before.size), is_smooth: true)
  _ = watcher.feed(first, before, 0s)
  watcher.feed(if first == 0 { 1 } else { 0 }, after, 20ms).first()
}

test "straight runs are compared where their lines meet, each in its own counts" {
  found = smoothly(0, [100, 120, 140], [55, 58, 61]) else panic("expected one")
  expect found.before.raw.is_near(320.0, 1e-9) and found.after.raw.is_near(28.0, 1e-9)
  expect found.kind is :lines(lines) and lines.travel.is_near(200.0, 1e-9) and found.scatter <= 1e-9
}

test "a straight run's differences from its line may span exactly the noise" {
  (slope, off) = (each(-300..=300), each(-9, -8, 8, 9))
  run = [-slope, off, slope]
  expect (smoothly(0, run, [0, 0, 0]) is not none) == (off.abs() == 8)
  expect (smoothly(0, [0, 0, 0], run) is not none) == (off.abs() == 8)
}

test "a steady run is compared even if it isn't straight" {
  run = [0, 8, 0, 8]
  expect not is_straight(
    List.filled_by(4, i => Observation { raw: run[i], at: i * 1ms, range: 0, is_settled: true }),
    ten_to_one[0],
  )

  expect smoothly(0, run, [0, 10, 20, 30]) is not none
}

test "a line goes by the readings' times, and not by their order" {
  (raws, is_line) = each(([0, 50, 500], true), ([0, 250, 500], false))
  times = [0ms, 1ms, 10ms]
  run = List.filled_by(3, i => Observation {
    raw: raws[i],
    at: times[i],
    range: 0,
    is_settled: true,
  })

  expect is_straight(run, Range { ..ten_to_one[0], noise: 0.0 }) == is_line
}

test "a run that takes no time isn't compared, even if it's steady" {
  var watcher = Watcher.new(3, is_smooth: each(false, true))
  _ = watcher.feed(0, [500, 500, each(501, 520)], 0s, step: 0s)
  expect watcher.feed(1, [50, 50, 50], each(0ms, 10ms)).is_empty()
}
