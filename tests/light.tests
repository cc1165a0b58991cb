// Runs a light sensor that reads above its low limit in the dark.

import autorange { Range, Reading, Settings }
import random
import ./fixtures { dark_offset }
import ./voltmeter { Meter }

fn sensor_with(ranges: [Range], is_never_negative: Bool) -> Meter {
  Meter.new(ranges, Settings { hold: 10ms, is_never_negative })
}

test "a faint signal reaches the finest range, if it's said never to be negative" {
  (is_never_negative, range, value) = each((true, 0, 4000.0), (false, 3, 0.0))
  var sensor = sensor_with(dark_offset(), is_never_negative)
  _ = sensor.hold(100_000_000.0, 30)
  expect sensor.hold(4000.0, 30) == Reading { value, status: :valid, range: Size(range) }
}

fn settled_on(range: Size, is_never_negative: Bool = true) -> Meter {
  var sensor = sensor_with(dark_offset(), is_never_negative)
  sensor.switch_to(range)
  sensor.ms += 2
  sensor
}

test "noise in the dark keeps its sign, and only the top asks for a wider range" {
  var sensor = settled_on(0)
  expect sensor.give(10) == Reading { value: -6.0, status: :valid, range: 0 }
  expect sensor.give(0).status == :clipped and sensor.selector.requested is none
  expect sensor.give(65_535).status == :clipped and sensor.selector.requested == 1
  expect sensor.give(0).status == :clipped and sensor.selector.requested == 1
}

test "without the never-negative setting, a clip at the bottom asks for a wider range" {
  var sensor = settled_on(0, is_never_negative: false)
  expect sensor.give(0).status == :clipped and sensor.selector.requested == 1
}

test "readings that clip at the bottom count toward the hold time" {
  var sensor = settled_on(3)
  for i in 0..=10 {
    expect sensor.selector.requested is none
    _ = sensor.give([16, 0][i % 2])
  }

  expect sensor.selector.requested == 0
}

test "the never-negative setting makes no difference to a range that doesn't reach down to zero" {
  ranges = [
    Range { scale: 1.0, low_limit: 40, high_limit: 4095, settling: 2ms },
    Range { scale: 16.0, zero: 16.0, low_limit: 0, high_limit: 4095, settling: 2ms },
  ]

  var sensor = sensor_with(ranges, is_never_negative: each(false, true))
  for (value, range) in [(32.0, 1), (160.0, 0), (32.0, 1)] {
    expect sensor.hold(value, 200) == Reading { value, status: :valid, range: Size(range) }
  }
}

test "a range that only its bottom kept out of reach is accepted if light is never negative" {
  ranges = dark_offset([1.0, 10_000.0])
  expect sensor_with(ranges, is_never_negative: false) fails :never_selected(0)
  var sensor = sensor_with(ranges, is_never_negative: true)
  expect sensor.hold(4000.0, 30).range == 0
}

// A dark reading could be a signal of 3 counts, which is 90,000. Only one of 14 or less would fit.
test "a range that even the dark wouldn't fit is refused, though light is never negative" {
  ranges = dark_offset([1.0, 30_000.0])
  expect sensor_with(ranges, is_never_negative: each(false, true)) fails :never_selected(0)
}

// The middle range reads nothing under 4,000.
fn with_a_gap(widest_scale: F64) -> List<Range> {
  var ranges = dark_offset([1.0, 100.0, widest_scale])
  ranges[1] = Range { ..ranges[1], zero: 0.0, low_limit: 40 }
  ranges
}

test "a list is refused if darkness can't get past a middle range" {
  expect sensor_with(with_a_gap(30_000.0), is_never_negative: true) fails :missed_in_the_dark(0)
  expect sensor_with(with_a_gap(30_000.0), is_never_negative: false) succeeds
}

test "a list is accepted if darkness can skip a middle range that can't read it" {
  var sensor = sensor_with(with_a_gap(10_000.0), is_never_negative: true)
  sensor.switch_to(Size(each(0..3)))
  expect sensor.hold(0.0, 50) == Reading { value: 0.0, status: :valid, range: 0 }
}

test "a list is refused if darkness would end on a finer range, which clips it" {
  var ranges = dark_offset([1.0, 16.0], zero: 0.0)
  ranges[0].low_limit = 40
  expect sensor_with(ranges, is_never_negative: true) fails :missed_in_the_dark(1)
}

type Ratios = List<u16> where 1 <= it.size <= 4

// The dark offset is in tenths of a count.
test "a list is either refused, or takes a faint signal to its finest range" (
  ratios: Ratios,
  offset: u8,
  light: u8,
) {
  var scales: List<F64> = [1.0]
  for i, ratio in ratios { scales.push(scales[i] * (300.0 + F64(ratio) / 2.0)) }
  var sensor = sensor_with(dark_offset(scales, F64(offset) / 10.0), true) catch :never_selected(_) {
    expect ratios.any(ratio => ratio > 25_000)
    return
  }

  expect sensor.hold(F64(light) / 300.0, 100).range == 0
}

test "noise in the dark doesn't move a sensor off its finest range" (
  offset: u8,
  light: u8,
  seed: u32,
) {
  var sensor = sensor_with(dark_offset([1.0, 25.0, 400.0], F64(offset) / 10.0), true)
  sensor.noise = 3.0
  sensor.rng = random.new(seed)
  _ = sensor.hold(F64(light), 20)
  for _ in 0..200 { expect sensor.hold(F64(light), 1).range == 0 }
}

// The second range can't tell the first one's bottom from its own, and the third reaches below it.
fn mixed_bottoms(low_limit: Int) -> List<Range> {
  var ranges = dark_offset([1.0, 16.0, 256.0], zero: 0.0)
  for edit range in ranges { range.high_limit = 4095 }
  ranges[0].low_limit = low_limit
  ranges[2].zero = 16.0
  ranges
}

test "a list is refused if darkness would go round its ranges forever" {
  expect sensor_with(mixed_bottoms(40), is_never_negative: true) fails :never_at_rest(0)
  var selector = sensor_with(mixed_bottoms(40), is_never_negative: false).selector
  expect selector.change_settings(Settings {
    ..selector.settings,
    is_never_negative: true,
  }) fails :never_at_rest(0)
}

test "a list with mixed bottoms is accepted if its finest range reaches down to zero" {
  var sensor = sensor_with(mixed_bottoms(0), is_never_negative: true)
  _ = sensor.hold(32.0, 50)
  for _ in 0..200 {
    expect sensor.hold(32.0, 1) == Reading { value: 32.0, status: :valid, range: 0 }
  }
}
