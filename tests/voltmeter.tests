// A simulated meter, which takes a reading each millisecond. Its signal is in volts, unless it
// stands in for a light sensor.

import autorange { Range, Reading, Selector, Settings }
import math { tau }
import random
import ./fixtures { comparisons_of }

pub data Meter {
  described: List<Range>,
  selector: Selector,
  true_scales: List<F64>,
  true_zeros: List<F64>,
  // The standard deviation of a reading before it's rounded, in counts.
  noise: F64,
  // The same for noise that's in the signal, in volts. A wide range may hardly see it.
  signal_noise: F64 = 0.0,
  // How many counts the converter strays from a straight line, in waves of about 30 counts.
  nonlinearity: F64 = 0.0,
  // Whether the second range reads a count high from 5 to 12 counts, and a count low from 20 to 26.
  has_kinks: Bool = false,
  rng: random.Rng,
  range: Size = 0,
  ms: Int = 0,
  // How many readings have clipped, and how many cycles have run.
  clipped: Int = 0,
  cycles: Int = 0,
}

// The hardware starts out exactly as described.
pub fn Meter.new(
  described: [Range],
  settings: Settings = Settings { hold: 10ms },
  noise: F64 = 0.0,
  seed: u32 = 1,
) -> Meter {
  Meter {
    described: copy described,
    selector: Selector.new(copy described, settings),
    true_scales: described.map(range => range.scale),
    true_zeros: described.map(range => range.zero),
    noise,
    rng: random.new(seed),
  }
}

pub fn Meter.switch_to(edit self, range: Size) {
  @range = range
  @selector.switched(range, @ms * 1ms)
}

// Obeys any request, and takes a reading. The signal is a function of the time in seconds.
pub fn Meter.read(edit self, signal: fn(F64) -> F64) -> Reading {
  if @selector.requested is some(range) { @switch_to(range) }
  @read_on_same_range(signal)
}

pub fn Meter.read_on_same_range(edit self, signal: fn(F64) -> F64) -> Reading {
  var volts = signal(F64(@ms) / 1000.0)
  if @signal_noise > 0.0 { volts += @signal_noise * @rng.normal() }
  ideal = volts / @true_scales[@range]
  kink = if @has_kinks and @range == 1 { kink_at(ideal) } else { 0.0 }
  wave = if @nonlinearity > 0.0 { @nonlinearity * (0.2 * ideal).sin() } else { 0.0 }
  counts = ideal + kink + wave + @true_zeros[@range] + @noise * @rng.normal()
  Range { low_limit, high_limit, .. } = @described[@range]
  @give(counts.round().to_int_clamped(low_limit, high_limit))
}

fn kink_at(counts: F64) -> F64 {
  if 5.0 <= counts <= 12.0 { 1.0 } else if 20.0 <= counts <= 26.0 { -1.0 } else { 0.0 }
}

// Passes in a raw reading as it is.
pub fn Meter.give(edit self, raw: Int) -> Reading {
  reading = @selector.read(raw, @ms * 1ms)
  if reading.status == :clipped { @clipped += 1 }
  @ms += 1
  reading
}

// Reads up to and including a time, and returns the last reading.
pub fn Meter.run_to_ms(edit self, last_ms: Int, signal: fn(F64) -> F64) -> Reading {
  while @ms < last_ms { _ = @read(signal) }
  @read(signal)
}

// Takes a number of readings of a steady signal, and returns the last.
pub fn Meter.hold(edit self, volts: F64, readings: Int) -> Reading {
  @run_to_ms(@ms + readings - 1, _seconds => volts)
}

// Holds a signal, expects the last reading to be valid, and returns its value.
pub fn Meter.measure(edit self, volts: F64, readings: Int) -> F64 {
  last = @hold(volts, readings)
  expect last.status == :valid
  last.value
}

// Reads 20 V and then a low level, and returns what the 20 V read as.
pub fn Meter.cycle(edit self, low_volts: F64) -> F64 {
  high_value = @measure(20.0, 10)
  _ = @measure(low_volts, 30)
  @cycles += 1
  high_value
}

// The spread of each learned scale divided by its true one, so that 0.01 is 1%.
pub fn Meter.apart(self) -> F64 {
  learned = @selector.calibrations()
  errors = List.filled_by(learned.size, i => learned[i].scale / @true_scales[i]).sorted()
  errors[errors.size - 1] - errors[0]
}

pub fn Meter.comparisons(self) -> List<Size> { comparisons_of(@selector) }

// Runs on to a time, and returns the furthest that the scales were apart on the way.
pub fn Meter.furthest_apart(edit self, last_ms: Int, signal: fn(F64) -> F64) -> F64 {
  var furthest = @apart()
  while @ms <= last_ms {
    if @read(signal).status == :settling { furthest = max(furthest, @apart()) }
  }

  max(furthest, @apart())
}

pub fn sine(seconds: F64, peak: F64, period: F64) -> F64 { peak * (tau * seconds / period).sin() }
