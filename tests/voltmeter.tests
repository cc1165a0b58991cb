// A simulated voltmeter, for tests whose signal is a function of time.

import autorange { Range, Reading, Selector, Settings }
import math { tau }
import random
import ./fixtures { comparisons_of }

pub data Meter {
  selector: Selector,
  true_scales: List<F64>,
  true_zeros: List<F64>,
  // The standard deviation of a reading before it's rounded, in counts.
  noise: F64,
  rng: random.Rng,
  range: Size = 0,
  ms: Int = 0,
  clipped: Int = 0,
}

// The hardware starts out exactly as described.
pub fn Meter.new(ranges: [Range], settings: Settings, noise: F64 = 0.0, seed: u32 = 1) -> Meter {
  Meter {
    selector: Selector.new(copy ranges, settings),
    true_scales: ranges.map(range => range.scale),
    true_zeros: ranges.map(range => range.zero),
    noise,
    rng: random.new(seed),
  }
}

pub fn Meter.switch_to(edit self, range: Size) {
  @range = range
  @selector.switched(range, @ms * 1ms)
}

// The signal is in volts, at a time in seconds.
pub fn Meter.read(edit self, signal: fn(F64) -> F64) -> Reading {
  if @selector.requested is some(range) { @switch_to(range) }
  @read_on_same_range(signal)
}

pub fn Meter.read_on_same_range(edit self, signal: fn(F64) -> F64) -> Reading {
  counts =
    signal(F64(@ms) / 1000.0) / @true_scales[@range] + @true_zeros[@range] + @noise * @rng.normal()
  reading = @selector.read(counts.round().to_int_clamped(-32_768, 32_767), @ms * 1ms)
  if reading.status == :clipped { @clipped += 1 }
  @ms += 1
  reading
}

// Reads up to and including a time, and returns the last reading.
pub fn Meter.run_to(edit self, last_ms: Int, signal: fn(F64) -> F64) -> Reading {
  while @ms < last_ms { _ = @read(signal) }
  @read(signal)
}

// Takes a number of readings of a steady signal, and returns the last one's value.
pub fn Meter.hold(edit self, volts: F64, readings: Int) -> F64 {
  last = @run_to(@ms + readings - 1, _seconds => volts)
  expect last.status == :valid
  last.value
}

// Reads 20 V and then a low level, and returns what the 20 V read as.
pub fn Meter.cycle(edit self, low_volts: F64) -> F64 {
  high_value = @hold(20.0, 10)
  _ = @hold(low_volts, 30)
  high_value
}

// The spread of each learned scale divided by its true one, so that 0.01 is 1%.
pub fn Meter.apart(self) -> F64 {
  learned = @selector.calibrations()
  errors = List.filled_by(learned.size, i => learned[i].scale / @true_scales[i]).sorted()
  errors[errors.size - 1] - errors[0]
}

pub fn Meter.comparisons(self) -> List<Size> { comparisons_of(@selector) }

// Runs on to a time, and returns the furthest that the scales were apart on the way.
pub fn Meter.furthest_apart(edit self, last_ms: Int, signal: fn(F64) -> F64) -> F64 {
  var furthest = @apart()
  while @ms <= last_ms {
    if @read(signal).status == :settling { furthest = max(furthest, @apart()) }
  }

  max(furthest, @apart())
}

pub fn sine(seconds: F64, peak: F64, period: F64) -> F64 { peak * (tau * seconds / period).sin() }
