// Gives raw readings to a selector that widens early.

import autorange { Range, Reading, Selector, Settings, Share, Status }
import random
import ./fixtures { dark_offset, ranges_of, three_ranges, two_ranges }

const early = Settings { hold: 10ms, widen_at: 0.8 }

type Probe { selector: Selector, ms: Int = 2 }

// It has settled on the range by its first reading.
fn Probe.new(range: Int, take ranges: List<Range>, settings: Settings = early) -> Probe {
  var selector = Selector.new(ranges, settings)
  selector.switched(range, 0s)
  Probe { selector }
}

// Returns the reading's status, and the request that follows it.
fn Probe.give(edit self, raw: Int) -> (Status, Size?) {
  status = @selector.read(raw, @ms * 1ms).status
  @ms += 1
  (status, @selector.requested)
}

test "a valid reading at or beyond a mark asks for a wider range" {
  var probe = Probe.new(0, two_ranges())
  for raw in [26_213, -26_214] { expect probe.give(raw) == (:valid, none) }
  expect probe.give(each(26_214, -26_215, 32_766)) == (:valid, 1)
}

test "a reading at a mark asks for nothing if it's settling, or is on the widest range" {
  var probe = Probe.new(0, two_ranges())
  probe.ms = 1
  expect probe.give(30_000) == (:settling, none)
  probe = Probe.new(1, two_ranges())
  expect probe.give(30_000) == (:valid, none)
}

test "a list with only one range never asks for another" {
  var selector = Selector.new(ranges_of([0.0001]), early)
  expect selector.requested == 0
  selector.switched(0, 0s)
  expect selector.read(30_000, 2ms) == Reading { value: 3.0, status: :valid, range: 0 }
  expect selector.requested is none
  for (raw, at) in [(32_767, 3ms), (-32_768, 4ms)] {
    expect selector.read(raw, at).status == :clipped and selector.requested is none
  }

  for at in [5ms, 1s] {
    expect selector.read(0, at) == Reading { value: 0.0, status: :valid, range: 0 }
    expect selector.requested is none
  }
}

test "a reading that's exactly on a mark has reached it, whatever floats make of the share" {
  (percent, sign) = (each(30..100), each(1, -1))
  settings = Settings { ..early, widen_at: F64(percent) / 100.0 }
  var probe = Probe.new(0, ranges_of([1.0, 2.0], low_limit: -100, high_limit: 100), settings)
  expect probe.give(sign * (percent - 1)) == (:valid, none)
  expect probe.give(sign * percent) == (:valid, 1)
}

test "a mark asks for the nearest range, until a clip asks for the widest" {
  var probe = Probe.new(0, three_ranges(), Settings { ..early, widening: :widest })
  expect probe.give(27_000) == (:valid, 1)
  expect probe.give(100) == (:valid, 1)
  expect probe.give(32_767) == (:clipped, 2)
  expect probe.give(27_000) == (:valid, 2)
}

test "a reading at a mark that was still in the buffer asks for nothing" {
  var probe = Probe.new(0, three_ranges(), Settings { ..early, widening: :widest })
  _ = probe.give(27_000)
  probe.selector.switched(1, 10ms)
  expect probe.give(27_000) == (:valid, none)
}

test "a clip replaces a mark's request even with a nearer range, and then that one stands" {
  var ranges = three_ranges()
  ranges[1].low_limit = -1000  // This doesn't reach below the first range.
  var probe = Probe.new(0, ranges)
  expect probe.give(-27_000) == (:valid, 2)
  expect probe.give(27_000) == (:valid, 2)
  expect probe.give(32_767) == (:clipped, 1)
  expect probe.give(-27_000) == (:valid, 1)
  expect probe.give(-32_768) == (:clipped, 2)
  expect probe.give(32_767) == (:clipped, 2)
}

test "the marks are measured from the range's zero" {
  (short, reaching) = each((52_431, 52_432), (4, 3))
  var probe = Probe.new(0, dark_offset())
  expect probe.give(short) == (:valid, none)
  expect probe.give(reaching) == (:valid, 1)
}

test "a mark doesn't count if a clip at that end would ask for nothing" {
  var probe = Probe.new(0, dark_offset(), Settings { ..early, is_never_negative: true })
  expect probe.give(3) == (:valid, none)
  expect probe.give(52_432) == (:valid, 1)
  expect probe.give(0) == (:clipped, 1)
}

// Returns the request once the same reading has spanned the hold time.
fn Probe.hold(edit self, raw: Int) -> Size? {
  for _ in 0..10 { _ = @give(raw) }
  @give(raw).1
}

test "a narrower range has room only if the signal stays short of its marks" {
  (widen_at, largest): (Share?, Int) = each((0.8, 2286), (none, 2858))
  sign = each(1, -1)
  var probe = Probe.new(1, two_ranges(), Settings { ..early, widen_at })
  for _ in 0..10 { expect probe.hold(sign * (largest + 1)) is none }
  expect probe.hold(sign * largest) == 0
}

test "a mark that doesn't count doesn't stop narrowing" {
  var probe = Probe.new(3, dark_offset(), Settings { ..early, is_never_negative: true })
  expect probe.hold(each(0, 3, 16)) == 0

  probe = Probe.new(1, ranges_of([1.0, 10.0], low_limit: 0, high_limit: 4095))
  expect probe.hold(each(0, 1)) == 0
}

test "a one-sided range doesn't narrow to a mark that a third range makes count" {
  var ranges = ranges_of([1.0, 2.0, 20.0], low_limit: 0, high_limit: 4095)
  ranges[0].zero = 10.0
  ranges[2].low_limit = -4095
  ranges[1].zero = 2.0
  var probe = Probe.new(1, ranges)
  expect probe.hold(1) is none
  expect probe.hold(10) == 0
}

test "a list is refused if the marks leave a range that could never be used" {
  ranges = ranges_of([1.0, 200.0], low_limit: -1000, high_limit: 1000)
  expect Selector.new(ranges, early) succeeds
  expect Selector.new(ranges, Settings { ..early, widen_at: 0.5 }) fails :never_selected(0)
}

// Only readings of 2 or less fit the first range, and the second's bottom mark is at 1 or 2.5.
test "a list is refused if each reading that fits a range is sent wider by its own range's mark" {
  var ranges = ranges_of([1.0, 100.0, 1000.0], low_limit: -5000, high_limit: 100)
  ranges[1] = Range { ..ranges[1], zero: 5.0, low_limit: 0 }
  expect Selector.new(ranges, early) succeeds
  expect Selector.new(ranges, Settings { ..early, widen_at: 0.5 }) fails :never_selected(0)
}

type Percent = Int where 10 <= it <= 99

test "hardware that's within its tolerances is never sent back to a mark" (
  percent: Percent,
  has_headroom: Bool,
  seed: u32,
) {
  var rng = random.new(seed)
  ranges = ranges_of([1.0, 3.0, 30.0], low_limit: -2048, high_limit: 2047)
  errors = ranges.map(_ => if rng.chance(0.5) { 1.0 } else { -1.0 })
  share = F64(percent) / 100.0
  settings = Settings { ..early, widen_at: share, headroom: if has_headroom { 0.1 } else { 0.0 } }
  for step in -200..=200 {
    signal = share * 2048.0 * F64(step) / 50.0
    var probe = Probe.new(2, ranges, settings), range = 2
    for _ in 0..3 {
      counts = signal / (ranges[range].scale * (1.0 + 0.02 * errors[range])) - 2.0 * errors[range]
      next = probe.hold(counts.round().to_int_clamped(-2048, 2047)) else break
      expect next < range
      range = next
      probe = Probe.new(range, ranges, settings)
    }
  }
}
