import ./tests/fixtures { comparisons_of, hold_at, ranges_of }

// These reach about 1,000, 10,000 and 100,000 units on each side of zero.
fn decades() -> List<Range> { ranges_of([1.0, 10.0, 100.0], 5ms, -1000, 1000) }

// A light sensor, which reads 0 in the dark on every range.
fn one_sided() -> List<Range> { decades().map(range => Range { ..range, low_limit: 0 }) }

const usual = Settings { hold: 100ms }

// Returns a selector that has had time to settle on a range by 0s.
fn settled_on(
  range: Int,
  take ranges: List<Range> = decades(),
  settings: Settings = usual,
) -> Selector {
  var selector = Selector.new(ranges, settings)
  selector.switched(range, -1s)
  selector
}

test "a new selector asks for the widest range, and assumes nothing until it's told" {
  var selector = Selector.new(decades(), usual)
  expect selector.requested == 2
  expect selector.read(7, 0s) fails :no_range_in_force
  selector.switched(2, 1s)
  expect selector.requested is none
  expect selector.read(7, 999ms) fails :no_range_in_force
  expect selector.read(7, 2s) == Reading { value: 700.0, status: :valid, range: 2 }
}

test "a reading at a limit is clipped" {
  var selector = settled_on(1)
  expect selector.read(each(Int.min_value(), -1000, 1000, Int.max_value()), 0s).status == :clipped
  expect selector.read(each(-999, 999), 0s).status == :valid
}

test "readings are settling until the new range's time has passed" {
  var ranges = decades()
  ranges[0].settling = 20ms
  var selector = settled_on(1, ranges)
  selector.switched(0, 0s)
  expect selector.read(each(7, 1000), 19_999us).status == :settling
  expect selector.read(7, 20ms).status == :valid
}

test "a reading from the instant of a switch isn't trusted, even with no settling time" {
  var selector = settled_on(1, decades().map(range => Range { ..range, settling: 0s }))
  expect selector.read(7, 1s).status == :valid
  selector.switched(0, 1s)
  expect selector.read(7, 1s).status == :settling
  expect selector.read(7, 1s + 1us).status == :valid
}

test "readings that arrive late are scaled by the range that they were taken on" {
  var selector = settled_on(2)
  selector.switched(1, 10ms)
  selector.switched(0, 20ms)
  selector.switched(2, 30ms)
  expect selector.read(7, 9ms) == Reading { value: 700.0, status: :valid, range: 2 }
  expect selector.read(7, 11ms) == Reading { value: 70.0, status: :settling, range: 1 }
  expect selector.read(7, 29ms) == Reading { value: 7.0, status: :valid, range: 0 }
  expect selector.read(7, 35ms) == Reading { value: 700.0, status: :valid, range: 2 }
}

test "of two switches at one time, the one that was reported last counts" {
  var selector = settled_on(2)
  selector.switched(0, 0s)
  selector.switched(1, 0s)
  expect selector.read(7, 1s).range == 1
}

test "times that go backward and unknown ranges are refused" {
  var selector = settled_on(2)
  _ = selector.read(7, 1s)
  expect selector.read(7, 999ms) fails :before_last_reading(1s)
  expect selector.switched(0, 999ms) fails :before_last_reading(1s)
  selector.switched(1, 3s)
  expect selector.switched(0, 2s) fails :before_last_switch(3s)
  expect selector.switched(3, 4s) fails :no_such_range(3)
  expect selector.switched(-1, 4s) fails :no_such_range(-1)
  expect selector.read(7, 5s).range == 1
}

test "clipping on either side asks for the next wider range" {
  var selector = settled_on(0)
  _ = selector.read(999, 0s)
  expect selector.requested is none
  _ = selector.read(each(-1000, 1000), 1ms)
  expect selector.requested == 1
}

test "clipping can jump straight to the widest range" {
  var selector = settled_on(0, settings: Settings { ..usual, widening: :widest })
  _ = selector.read(each(-1000, 1000), 0s)
  expect selector.requested == 2
}

test "a request to widen outlasts the rest of a batch, until a switch is reported" {
  var selector = settled_on(0)
  for i, raw in [1000, 5, 5] { _ = selector.read(raw, i * 1ms) }
  expect selector.requested == 1
  selector.switched(1, 3ms)
  expect selector.requested is none
}

test "the widest range has nowhere to go" {
  var selector = settled_on(2)
  expect selector.read(1000, 0s).status == :clipped and selector.requested is none
}

test "a spike while settling doesn't cause another switch" {
  var selector = settled_on(0)
  selector.switched(1, 0s)
  _ = selector.read(1000, 1ms)
  expect selector.requested is none
}

test "clipped readings that were still in the buffer don't cause another switch" {
  var selector = settled_on(0)
  _ = selector.read(1000, 0s)
  selector.switched(1, 10ms)
  expect selector.read(1000, 1ms).status == :clipped and selector.requested is none
}

test "darkness doesn't widen a one-sided sensor" {
  low_limit = each(0, -1)
  zero = each(0.0, 0.3)
  var selector = settled_on(0, one_sided().map(range => Range { ..range, low_limit, zero }))
  expect selector.read(low_limit, 0s).status == :clipped and selector.requested is none
}

test "a negative signal skips the ranges that can't measure it" {
  var ranges = one_sided()
  ranges[2].low_limit = -1000
  var selector = settled_on(0, ranges)
  _ = selector.read(0, 0s)
  expect selector.requested == 2
}

test "a signal that clips at both ends is sent to a range that helps with both" {
  // Of the two wider ranges, only the one that the setting doesn't favor reaches below zero.
  (widening, two_sided): (Widening, Size) = each((:next, 2), (:widest, 1))
  var ranges = one_sided()
  ranges[two_sided].low_limit = -1000
  var selector = settled_on(0, ranges, Settings { ..usual, widening })
  for i, raw in each([0, 1000], [1000, 0]) { _ = selector.read(raw, i * 1ms) }
  expect selector.requested == two_sided
}

test "a selector narrows to the finest range that fits, once the headroom has lasted" {
  (raw, finest) = each((5, 0), (-5, 0), (50, 1), (-50, 1))
  var selector = settled_on(2)
  hold_at(edit selector, raw, 0, 99)
  expect selector.requested is none
  hold_at(edit selector, raw, 100, 100)
  expect selector.requested == finest
}

test "a signal that would only just fit stays where it is" {
  var selector = settled_on(1)
  hold_at(edit selector, 95, 0, 500)
  expect selector.requested is none
}

test "one peak starts the wait to narrow again" {
  var selector = settled_on(2)
  hold_at(edit selector, 5, 0, 90)
  hold_at(edit selector, each(500, -500, 1000, -1000), 91, 91)
  hold_at(edit selector, 5, 92, 191)
  expect selector.requested is none
  hold_at(edit selector, 5, 192, 192)
  expect selector.requested == 0
}

test "a peak changes or withdraws a request that hasn't been acted on" {
  var selector = settled_on(2)
  hold_at(edit selector, 5, 0, 100)
  expect selector.requested == 0
  hold_at(edit selector, 50, 101, 101)
  expect selector.requested == 1
  hold_at(edit selector, 500, 102, 102)
  expect selector.requested is none
}

test "one quiet reading after a long silence isn't sustained headroom" {
  var selector = settled_on(2)
  _ = selector.read(500, 0s)
  _ = selector.read(5, 1h)
  expect selector.requested is none
}

test "time spent settling doesn't count as headroom" {
  var selector = settled_on(0)
  selector.switched(2, 0s)
  hold_at(edit selector, 5, 0, 104)
  expect selector.requested is none
  hold_at(edit selector, 5, 105, 105)
  expect selector.requested == 0
}

test "a one-sided sensor narrows on a signal that's too faint to register" {
  low_limit = each(0, -1)
  zero = each(0.0, 0.3)
  var selector = settled_on(2, one_sided().map(range => Range { ..range, low_limit, zero }))
  hold_at(edit selector, each(0, 1), 0, 100)
  expect selector.requested == 0
}

test "a one-sided sensor may narrow to a bottom that it can't tell from its own, and stays there" {
  var ranges = [1.0, 16.0].map(scale => Range { ..one_sided()[0], scale })
  ranges[0].low_limit = 40
  var selector = settled_on(1, ranges)
  hold_at(edit selector, 2, 0, 100)
  expect selector.requested == 0
  selector.switched(0, 100ms)
  expect selector.read(40, 200ms).status == :clipped and selector.requested is none
}

test "a negative signal isn't narrowed to a range that can't measure it" {
  var ranges = decades()
  ranges[0].low_limit = 0
  var selector = settled_on(2, ranges)
  hold_at(edit selector, -5, 0, 100)
  expect selector.requested == 1
}

// Reads a steady signal on the middle range, and switches to the narrowest at 20ms.
fn after_steady_switch() -> Selector {
  var selector = settled_on(1)
  hold_at(edit selector, 80, 0, 19)
  selector.switched(0, 20ms)
  selector
}

test "values join up once steady readings have been compared across a switch" {
  var selector = after_steady_switch()
  hold_at(edit selector, 830, 20, 30)
  expect selector.read(830, 31ms).value == 830.0
  narrow = selector.read(830, 32ms).value
  selector.switched(1, 32ms)
  expect selector.read(80, 40ms).value.is_near(narrow, 1.0) and 800.0 < narrow < 830.0
  expect comparisons_of(selector) == [1, 1, 0]
}

test "what's read while settling makes no difference to what's learned" {
  var quiet = after_steady_switch(), ringing = after_steady_switch()
  hold_at(edit quiet, 830, 25, 40)
  hold_at(edit ringing, each(-1000, 0, 826, 1000), 20, 24)
  hold_at(edit ringing, 830, 25, 40)
  expect quiet.calibrations()[0].comparisons == 1
  expect ringing.calibrations() == quiet.calibrations()
}

test "readings that are steady only because they're clipped teach nothing" {
  var selector = settled_on(0)
  hold_at(edit selector, 998, 0, 19)
  hold_at(edit selector, 1000, 20, each(20, 39))
  selector.switched(1, 40ms)
  hold_at(edit selector, 102, 40, 79)
  selector.switched(0, 80ms)
  hold_at(edit selector, 1000, 80, 119)
  expect selector.calibrations() == settled_on(0).calibrations()
}

test "a refusal says what was wrong" {
  (refusal, message): (Refusal, Str) = each(
    (:no_such_range(3), "there's no range 3"),
    (:no_range_in_force, "no switch has been reported at or before this reading's time"),
    (:before_last_reading(1s), "the time is earlier than that of the last reading, 1s"),
    (:before_last_switch(2s), "the time is earlier than that of the last switch, 2s"),
  )

  expect "{refusal}" == message
}
