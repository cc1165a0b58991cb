// Runs a simulated voltmeter on signals that move across its ranges.

import autorange { Range, Reading, Selector, Settings }
import random

fn ranges_of(scales: [F64], settling: Duration = 2ms) -> List<Range> {
  scales.map(scale => Range { scale, low_limit: -32_768, high_limit: 32_767, settling })
}

fn two_ranges(settling: Duration = 2ms) -> List<Range> { ranges_of([0.0001, 0.001], settling) }

const early = Settings { hold: 10ms, widen_at: 0.8 }

type Meter {
  selector: Selector,
  true_scales: List<F64>,
  // The standard deviation of a reading before it's rounded, in counts.
  noise: F64,
  rng: random.Rng,
  range: Size = 0,
  ms: Int = 0,
  clipped: Int = 0,
}

// The hardware starts out exactly as described.
fn Meter.new(ranges: [Range], settings: Settings, noise: F64 = 0.0, seed: u32 = 1) -> Meter {
  Meter {
    selector: Selector.new(copy ranges, settings),
    true_scales: ranges.map(range => range.scale),
    noise,
    rng: random.new(seed),
  }
}

fn Meter.switch_to(edit self, range: Size) {
  @range = range
  @selector.switched(range, @ms * 1ms)
}

// The signal is in volts, at a time in seconds.
fn Meter.read(edit self, signal: fn(F64) -> F64) -> Reading {
  if @selector.requested is some(range) { @switch_to(range) }
  counts = signal(F64(@ms) / 1000.0) / @true_scales[@range] + @noise * @rng.normal()
  reading = @selector.read(counts.round().to_int_clamped(-32_768, 32_767), @ms * 1ms)
  if reading.status == :clipped { @clipped += 1 }
  @ms += 1
  reading
}

// Reads up to and including a time, and returns the last reading.
fn Meter.run_to(edit self, last_ms: Int, signal: fn(F64) -> F64) -> Reading {
  while @ms < last_ms { _ = @read(signal) }
  @read(signal)
}

// The spread of each learned scale divided by its true one, so that 0.01 is 1%.
fn Meter.apart(self) -> F64 {
  learned = @selector.calibrations()
  errors = List.filled_by(learned.size, i => learned[i].scale / @true_scales[i]).sorted()
  errors[errors.size - 1] - errors[0]
}

fn Meter.comparisons(self) -> List<Size> {
  @selector.calibrations().map(calibration => calibration.comparisons)
}

// The signal is 2 counts short of the mark after 150 ms, and its creep is in counts for each
// reading. It's never compared on the way down, so nothing hides what the mark would teach.
test "the noise that carries a reading past a mark doesn't add up to a mismatch" {
  ranges = ranges_of([0.0001, each(0.0002, 0.001)], each(2ms, 20ms, 100ms))
  (creep, sign) = each((0.0, 1.0), (0.05, -1.0), (0.3, 1.0))
  var meter = Meter.new(ranges, early, noise: 1.0), widened = 0
  for _ in 0..100 {
    start = meter.ms
    meter.switch_to(0)
    last = meter.run_to(start + 400, seconds => {
      sign * 0.0001 * (26_212.0 + creep * (1000.0 * seconds - F64(start + 150)))
    })

    widened += last.range
    _ = meter.read(_seconds => 1000.0)
  }

  expect widened == 100 and meter.apart() == 0.0
}

test "a real mismatch is still learned where a noisy signal creeps past a mark" (seed: u32) {
  var meter = Meter.new(two_ranges(), early, noise: 0.7, seed: seed)
  meter.true_scales[1] = 0.00099
  meter.switch_to(0)
  _ = meter.run_to(1000, seconds => 2.62 + 0.005 * seconds)
  expect meter.comparisons() == [1, 1] and meter.apart() <= 0.001
}
