// Runs a logger that sleeps between its readings.

import autorange { Selector, Settings }
import ./fixtures { comparisons_of, hold_at, two_ranges }
import ./voltmeter { Meter, sine }

const usual = Settings { hold: 10ms }
const minute_ms = 60_000

// Obeys any request, takes 32 readings with no switch among them, and sleeps out the period.
fn Meter.burst(edit self, period_ms: Int, signal: fn(F64) -> F64) {
  next_ms = @ms + period_ms
  _ = @read(signal)
  for _ in 1..32 { _ = @read_on_same_range(signal) }
  @ms = next_ms
}

fn level_of(burst: Int) -> F64 { [20.0, 20.0, 2.5, 2.5][burst % 4] }

test "a perfect logger that switches as it wakes keeps reading true" {
  period_ms = each(minute_ms, 10_000, 1000)
  var meter = Meter.new(two_ranges(), usual, noise: 0.7, seed: u32(each(0..5)))
  for burst in 0..400 {
    meter.burst(period_ms, _seconds => level_of(burst))
    expect meter.apart() <= 0.001
  }
}

test "a perfect logger whose signal moves while it sleeps keeps reading true" {
  var meter = Meter.new(two_ranges(), Settings { ..usual, widen_at: 0.8 })
  for _ in 0..20 * 60 {
    meter.burst(minute_ms, seconds => 3.0 + sine(seconds, 1.0, 7200.0))
    expect meter.apart() <= 0.001
  }
}

test "a logger learns if it obeys a request within a burst" (seed: u32) {
  var meter = Meter.new(two_ranges(), usual, noise: 0.7, seed: seed)
  meter.true_scales[1] = 0.00101
  for burst in 0..400 {
    meter.ms = burst * minute_ms
    _ = meter.run_to_ms(meter.ms + 31, _seconds => level_of(burst))
  }

  expect meter.apart() <= 0.0005
}

test "a logger learns if it reads slowly but evenly" (seed: u32) {
  var meter = Meter.new(two_ranges(), Settings { hold: 10m }, noise: 0.7, seed: seed)
  meter.true_scales[1] = 0.00101
  for minute in 0..20 * 40 {
    meter.ms = minute * minute_ms
    _ = meter.read(_seconds => if minute % 40 < 10 { 20.0 } else { 2.5 })
  }

  expect meter.apart() <= 0.0005
}

// A pause is 10^(this / 100) ms, which is from a millisecond to over a day.
type PauseSize = Int where 0 <= it <= 800

// The pause may come before any reading of either run, or be the settling time.
type Place = Int where 0 <= it < 20

test "no pause makes a perfect meter read wrong, wherever in a comparison it comes" (
  size: PauseSize,
  place: Place?,
  is_smooth: Bool,
  seed: u32,
) {
  pause_ms = 10.0.pow(F64(size) / 100.0).to_int_clamped(1, 100_000_000)
  settling_ms = if place is none { pause_ms } else { 2 }
  settings = Settings { hold: 1000h, is_smooth }
  var meter = Meter.new(two_ranges(settling_ms * 1ms), settings, noise: 0.7, seed: seed)
  for turn in 0..40 {
    meter.switch_to(turn % 2)
    meter.ms += max(settling_ms - 2, 0)
    for reading in 0..10 {
      if place == 10 * (turn % 2) + reading { meter.ms += pause_ms }
      _ = meter.read(_seconds => 2.5)
    }

    expect meter.apart() <= 0.001
  }
}

test "a mismatch is learned across the longest wait that the README allows, and no longer" {
  (settling_ms, apart) = each((208, 0.0), (209, 0.002))
  var meter = Meter.new(two_ranges(settling_ms * 1ms), usual, noise: each(0.0, 0.7))
  meter.true_scales[1] = 0.001002
  for _ in 0..100 {
    meter.switch_to(1)
    _ = meter.run_to_ms(meter.ms + 500, _seconds => 2.5)
  }

  expect meter.apart().is_near(apart, 0.0005)
}

test "runs of two readings are compared across a wait of 29 ms, and no longer" {
  (settling, value, count) = each((28ms, "2.4875", 1), (29ms, "2.5000", 0))
  var selector = Selector.new(two_ranges(settling), Settings { hold: 1h, steady_readings: 2 })
  selector.switched(1, 0s)
  hold_at(edit selector, 2475, 0, 49)
  selector.switched(0, 50ms)
  hold_at(edit selector, 25_000, 50, 98)
  expect selector.read(25_000, 99ms).value.to_fixed(4) == value
  expect comparisons_of(selector) == [count, count]
}

test "short runs that happen to look quiet don't make their noise pass for a drift" {
  for seed in 0..300 {
    settings = Settings { ..usual, steady_readings: 4 }
    var meter = Meter.new(two_ranges(85ms), settings, noise: 0.7, seed: u32(seed))
    _ = meter.measure(2.5, 200)
    expect meter.range == 0 and meter.apart() <= 0.001
  }
}
