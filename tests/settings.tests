// Changes the settings of a selector that's running.

import autorange { Range, Reading, Selector, Settings }
import ./fixtures { comparisons_of, hold_at, ranges_of, three_ranges, two_ranges }
import ./voltmeter { Meter }

const usual = Settings { hold: 10ms }
const early = Settings { ..usual, widen_at: 0.8 }

// Returns a selector that was switched to a range at 0s.
fn started_on(
  range: Int,
  settings: Settings = usual,
  take ranges: List<Range> = two_ranges(),
) -> Selector {
  var selector = Selector.new(ranges, settings)
  selector.switched(range, 0s)
  selector
}

test "the time already waited counts toward a shorter hold" {
  var selector = started_on(1, Settings { hold: 1s })
  hold_at(edit selector, 1000, 0, 50)
  expect selector.requested is none
  selector.change_settings(Settings { ..selector.settings, hold: 10ms })
  expect selector.settings == usual and selector.requested is none
  expect selector.read(1000, 51ms).status == :valid and selector.requested == 0
}

test "a longer hold withdraws a request to narrow, until the wait has lasted that long" {
  var selector = started_on(1)
  hold_at(edit selector, 1000, 0, 22)
  selector.change_settings(Settings { hold: 20ms })
  expect selector.requested == 0
  selector.change_settings(Settings { hold: 21ms })
  expect selector.requested is none
  hold_at(edit selector, 1000, 23, 23)
  expect selector.requested == 0
}

test "a longer hold reaches back to a peak that the shorter one had let go" {
  var selector = started_on(1)
  hold_at(edit selector, 30_000, 0, 9)
  hold_at(edit selector, 1000, 10, 30)
  expect selector.requested == 0
  selector.change_settings(Settings { hold: 100ms })
  hold_at(edit selector, 1000, 31, 109)
  expect selector.requested is none
  hold_at(edit selector, 1000, 110, 110)
  expect selector.requested == 0
}

// A reading of 2,800 only has room with the usual settings.
test "a peak that the new settings have no room for isn't narrowed on" {
  var selector = started_on(1)
  hold_at(edit selector, 2800, 0, 20)
  expect selector.requested == 0
  selector.change_settings(
    each(Settings { ..usual, headroom: 0.5 }, Settings { ..usual, widen_at: 0.8 })
  )
  for ms in 21..=31 {
    expect selector.requested is none
    hold_at(edit selector, 1000, ms, ms)
  }

  expect selector.requested == 0
}

test "a peak under a range's bottom isn't narrowed on, once the signal may be negative" {
  var ranges = two_ranges()
  ranges[0].low_limit = -1000
  var selector = started_on(1, Settings { ..usual, is_never_negative: true }, ranges)
  hold_at(edit selector, -500, 0, 20)
  expect selector.requested == 0
  selector.change_settings(usual)
  expect selector.requested is none
  hold_at(edit selector, 0, 21, 30)
  expect selector.requested is none
}

test "the settings that have no say in narrowing leave the wait and its request alone" {
  changed = each(
    Settings { ..usual, widening: :widest },
    Settings { ..usual, steady_readings: 4 },
    Settings { ..usual, is_smooth: true },
  )

  var selector = started_on(1)
  hold_at(edit selector, 1000, 0, 11)
  selector.change_settings(changed)
  hold_at(edit selector, 1000, 12, 12)
  expect selector.requested == 0
  selector.change_settings(usual)
  expect selector.requested == 0
}

test "a share applies from the next reading, and its request outlasts it" {
  var selector = started_on(0)
  expect selector.read(27_000, 5ms).status == :valid and selector.requested is none
  selector.change_settings(Settings { ..usual, widen_at: 0.8 })
  expect selector.read(27_000, 6ms).status == :valid and selector.requested == 1
  selector.change_settings(usual)
  expect selector.requested == 1
  expect selector.read(100, 7ms).status == :valid and selector.requested == 1
}

test "a clip still replaces a mark's request, and then that stands whatever the settings" {
  var selector = started_on(0, Settings { ..usual, widen_at: 0.8 }, three_ranges())
  hold_at(edit selector, 27_000, 5, 5)
  selector.change_settings(Settings { ..usual, widening: :widest })
  expect selector.requested == 1
  hold_at(edit selector, 32_767, 6, 6)
  expect selector.requested == 2
  selector.change_settings(usual)
  hold_at(edit selector, 32_767, 7, 7)
  expect selector.requested == 2
}

test "a new selector's first request stands, and a clip goes by the latest settings" {
  var selector = Selector.new(three_ranges(), usual)
  selector.change_settings(Settings { ..usual, widening: :widest })
  expect selector.requested == 2
  selector.switched(0, 0s)
  selector.change_settings(Settings { ..usual, widening: :next })
  expect selector.read(32_767, 5ms).status == :clipped and selector.requested == 1
}

test "buffered readings keep their ranges and their settling times" {
  var selector = started_on(0)
  selector.switched(1, 10ms)
  selector.change_settings(Settings { ..usual, is_smooth: true })
  expect selector.read(15_000, 9ms) == Reading { value: 1.5, status: :valid, range: 0 }
  expect selector.read(1500, 11ms).status == :settling
  expect selector.read(1500, 12ms) == Reading { value: 1.5, status: :valid, range: 1 }
}

// It has had four of the eight readings that it needs on the second range, by 25ms.
fn halfway_through_a_comparison() -> Selector {
  var selector = started_on(0)
  hold_at(edit selector, 20_000, 0, 19)
  selector.switched(1, 20ms)
  hold_at(edit selector, 2020, 20, 25)
  selector
}

test "a comparison that's under way goes on, and what it taught outlasts the next change" {
  var changed = halfway_through_a_comparison(), unchanged = halfway_through_a_comparison()
  changed.change_settings(
    each(
      Settings { ..usual, widening: :widest },
      Settings { hold: 1s, headroom: 0.2, is_never_negative: true, widen_at: 0.9 },
    )
  )
  hold_at(edit changed, 2020, 26, 29)
  hold_at(edit unchanged, 2020, 26, 29)
  expect comparisons_of(changed) == [1, 1] and changed.calibrations() == unchanged.calibrations()
  changed.change_settings(Settings { ..changed.settings, is_smooth: true, steady_readings: 16 })
  expect changed.calibrations() == unchanged.calibrations()
}

test "a comparison is dropped if the kind or length of a run changes, and the next one is made" {
  var selector = halfway_through_a_comparison()
  selector.change_settings(
    each(Settings { ..usual, is_smooth: true }, Settings { ..usual, steady_readings: 4 })
  )
  hold_at(edit selector, 2020, 26, 30)
  expect selector.read(2020, 31ms).value.is_near(2.02, 1e-12) and comparisons_of(selector) == [0, 0]

  hold_at(edit selector, 2020, 32, 39)
  selector.switched(0, 40ms)
  last_ms = 41 + selector.settings.steady_readings
  hold_at(edit selector, 20_000, 40, last_ms - 1)
  expect comparisons_of(selector) == [0, 0]
  hold_at(edit selector, 20_000, last_ms, last_ms)
  expect comparisons_of(selector) == [1, 1]
}

test "settings that leave a range that could never be used are refused, all together" {
  var selector = started_on(0, early, ranges_of([1.0, 200.0], low_limit: -1000, high_limit: 1000))
  expect selector.change_settings(Settings { hold: 20ms, widen_at: 0.5 }) fails :never_selected(0)
  expect selector.settings == early
  expect selector.read(600, 5ms).status == :valid and selector.requested is none
  expect selector.read(800, 6ms).status == :valid and selector.requested == 1
}

test "settings with which darkness would end on too fine a range are refused" {
  var ranges = ranges_of([1.0, 16.0], low_limit: 0, high_limit: 65_535)
  ranges[0].low_limit = 40
  var selector = started_on(1, usual, ranges)
  dark = Settings { ..usual, is_never_negative: true }
  expect selector.change_settings(dark) fails :missed_in_the_dark(1)
}

test "the settings that are in force change nothing, however often they're given" {
  var selector = started_on(1)
  for ms in 0..=30 {
    selector.change_settings(usual)
    _ = selector.read(1000, ms * 1ms)
    selector.change_settings(usual)
    expect selector.requested == if ms < 12 { none } else { 0 }
  }
}

// Each time that a mark asks for the wider range, the mode changes twice, a few readings later. A
// clip then keeps the way back from being compared.
test "the noise at a mark isn't learned when the share changes before the comparison is made" {
  changed = each(Settings { hold: 1s }, Settings { hold: 1s, widen_at: 0.95 })
  (is_smooth, delay) = (each(false, true), each(0, 1, 6))
  var meter = Meter.new(ranges_of([0.0001, 0.0002]), early, noise: 1.0)
  for _ in 0..100 {
    meter.selector.change_settings(Settings { ..early, is_smooth })
    meter.switch_to(0)
    _ = meter.run_to_ms(meter.ms + 20, _seconds => 2.62)
    while meter.selector.requested is none { _ = meter.read(_seconds => 2.6212) }
    for _ in 0..delay { _ = meter.read(_seconds => 2.6212) }
    meter.selector.change_settings(Settings { ..meter.selector.settings, widen_at: 0.5 })
    meter.selector.change_settings(Settings { ..changed, is_smooth })
    expect meter.run_to_ms(meter.ms + 10, _seconds => 2.6212).range == 1
    expect meter.read(_seconds => 1000.0).status == :clipped
  }

  expect meter.comparisons() == [0, 0] and meter.apart() == 0.0
}

// From the widest range, readings of up to 25 fit the first with the usual headroom, and the rest
// go to the second.
test "the noise at the edge of fitting a range isn't learned when the headroom changes" {
  quick = Settings { hold: 2ms }
  var meter = Meter.new(ranges_of([0.0001, 0.001, 0.1]), quick, noise: 0.7), went_to = Set<Size>()
  for _ in 0..100 {
    meter.selector.change_settings(quick)
    _ = meter.read(_seconds => 5000.0)
    meter.switch_to(2)
    for flicker in [25, 26, 25, 26, 25, 26, 25, 26, 25, 25, 25 + meter.rng.below(2)] {
      _ = meter.give(flicker)
    }

    meter.switch_to(meter.selector.requested else panic("the hold has passed"))
    meter.selector.change_settings(Settings { hold: 1s, headroom: 0.5 })
    went_to.add(meter.run_to_ms(meter.ms + 10, _seconds => 2.55).range)
  }

  expect went_to.size == 2 and meter.comparisons() == [0, 0, 0]
}

test "a share that comes after a switch has no say in its comparison" {
  var meters = [0, 1].map(_ => Meter.new(two_ranges(), Settings { hold: 1s }, noise: 0.7))
  for i, edit meter in meters {
    meter.switch_to(0)
    _ = meter.run_to_ms(20, _seconds => 2.6212)
    meter.switch_to(1)
    if i == 1 { meter.selector.change_settings(early) }
    _ = meter.run_to_ms(40, _seconds => 2.6212)
  }

  expect meters[1].comparisons() == [1, 1]
  expect meters[1].selector.calibrations() == meters[0].selector.calibrations()
}
