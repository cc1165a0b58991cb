// Runs a logger that sleeps between its readings.

import autorange { Settings }
import ./voltmeter { Meter, sine, two_ranges }

const usual = Settings { hold: 10ms }
const minute_ms = 60_000

// Obeys any request, takes 32 readings with no switch among them, and sleeps out the period.
fn Meter.burst(edit self, period_ms: Int, signal: fn(F64) -> F64) {
  next_ms = @ms + period_ms
  _ = @read(signal)
  for _ in 1..32 { _ = @read_on_same_range(signal) }
  @ms = next_ms
}

fn level_of(burst: Int) -> F64 { [20.0, 20.0, 2.5, 2.5][burst % 4] }

test "a perfect logger that switches as it wakes keeps reading true" {
  period_ms = each(minute_ms, 10_000, 1000)
  var meter = Meter.new(two_ranges(), usual, noise: 0.7, seed: u32(each(0..5)))
  for burst in 0..400 {
    meter.burst(period_ms, _seconds => level_of(burst))
    expect meter.apart() <= 0.001
  }
}

test "so does one whose signal moves while it sleeps" {
  var meter = Meter.new(two_ranges(), Settings { ..usual, widen_at: 0.8 })
  for _ in 0..20 * 60 {
    meter.burst(minute_ms, seconds => 3.0 + sine(seconds, 1.0, 7200.0))
    expect meter.apart() <= 0.001
  }
}

test "a logger learns if it obeys a request within a burst" (seed: u32) {
  var meter = Meter.new(two_ranges(), usual, noise: 0.7, seed: seed)
  meter.true_scales[1] = 0.00101
  for burst in 0..400 {
    meter.ms = burst * minute_ms
    _ = meter.run_to(meter.ms + 31, _seconds => level_of(burst))
  }

  expect meter.apart() <= 0.0005
}

test "so does one that reads slowly but evenly" (seed: u32) {
  var meter = Meter.new(two_ranges(), Settings { hold: 10m }, noise: 0.7, seed: seed)
  meter.true_scales[1] = 0.00101
  for minute in 0..20 * 40 {
    meter.ms = minute * minute_ms
    _ = meter.read(_seconds => if minute % 40 < 10 { 20.0 } else { 2.5 })
  }

  expect meter.apart() <= 0.0005
}
