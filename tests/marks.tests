// Gives raw readings to a selector that widens early.

import autorange { Range, Selector, Settings, Status }

fn signed(scales: [F64], low_limit: Int = -32_768, high_limit: Int = 32_767) -> List<Range> {
  scales.map(scale => Range { scale, low_limit, high_limit, settling: 2ms })
}

fn two_ranges() -> List<Range> { signed([0.0001, 0.001]) }
fn three_ranges() -> List<Range> { signed([0.0001, 0.001, 0.01]) }

fn dark_offset() -> List<Range> {
  signed([1.0, 25.0, 400.0, 10_000.0], 0, 65_535).map(range => Range { ..range, zero: 16.0 })
}

const early = Settings { hold: 10ms, widen_at: 0.8 }

type Probe { selector: Selector, ms: Int = 2 }

// It has settled on the range by its first reading.
fn Probe.new(range: Int, take ranges: List<Range>, settings: Settings = early) -> Probe {
  var selector = Selector.new(ranges, settings)
  selector.switched(range, 0s)
  Probe { selector }
}

// Returns the reading's status, and the request that follows it.
fn Probe.give(edit self, raw: Int) -> (Status, Size?) {
  status = @selector.read(raw, @ms * 1ms).status
  @ms += 1
  (status, @selector.requested)
}

test "a valid reading at or beyond a mark asks for a wider range" {
  var probe = Probe.new(0, two_ranges())
  for raw in [26_213, -26_214] { expect probe.give(raw) == (:valid, none) }
  expect probe.give(each(26_214, -26_215, 32_766)) == (:valid, 1)
}

test "one that's settling doesn't, and nor does one on the widest range" {
  var probe = Probe.new(0, two_ranges())
  probe.ms = 1
  expect probe.give(30_000) == (:settling, none)
  probe = Probe.new(1, two_ranges())
  expect probe.give(30_000) == (:valid, none)
}

test "a reading that's exactly on a mark has reached it, whatever floats make of the share" {
  (percent, sign) = (each(30..100), each(1, -1))
  settings = Settings { ..early, widen_at: F64(percent) / 100.0 }
  var probe = Probe.new(0, signed([1.0, 2.0], -100, 100), settings)
  expect probe.give(sign * (percent - 1)) == (:valid, none)
  expect probe.give(sign * percent) == (:valid, 1)
}

test "a mark asks for the nearest range, until a clip asks for the widest" {
  var probe = Probe.new(0, three_ranges(), Settings { ..early, widening: :widest })
  expect probe.give(27_000) == (:valid, 1)
  expect probe.give(100) == (:valid, 1)
  expect probe.give(32_767) == (:clipped, 2)
  expect probe.give(27_000) == (:valid, 2)
}

test "a reading that was still in the buffer asks for nothing" {
  var probe = Probe.new(0, three_ranges(), Settings { ..early, widening: :widest })
  _ = probe.give(27_000)
  probe.selector.switched(1, 10ms)
  expect probe.give(27_000) == (:valid, none)
}

test "a clip replaces a mark's request even with a nearer range, and then that one stands" {
  var ranges = three_ranges()
  ranges[1].low_limit = -1000  // This doesn't reach below the first range.
  var probe = Probe.new(0, ranges)
  expect probe.give(-27_000) == (:valid, 2)
  expect probe.give(27_000) == (:valid, 2)
  expect probe.give(32_767) == (:clipped, 1)
  expect probe.give(-27_000) == (:valid, 1)
  expect probe.give(-32_768) == (:clipped, 2)
  expect probe.give(32_767) == (:clipped, 2)
}

test "the marks are measured from the range's zero" {
  (short, reaching) = each((52_431, 52_432), (4, 3))
  var probe = Probe.new(0, dark_offset())
  expect probe.give(short) == (:valid, none)
  expect probe.give(reaching) == (:valid, 1)
}

test "a mark doesn't count if a clip at that end would ask for nothing" {
  var probe = Probe.new(0, dark_offset(), Settings { ..early, is_never_negative: true })
  expect probe.give(3) == (:valid, none)
  expect probe.give(52_432) == (:valid, 1)
  expect probe.give(0) == (:clipped, 1)
}
