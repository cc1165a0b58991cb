// Stops a voltmeter, and starts a new run from what it had learned.

import autorange { Calibration, Range, Selector, Settings }
import io
import system { FakeDisk }
import ./fixtures { comparisons_of, hold_at, ranges_of, three_ranges, two_ranges }
import ./voltmeter { Meter }

const usual = Settings { hold: 10ms }

fn Meter.restart(edit self) {
  @selector = Selector.resume(@described, @selector.settings, @selector.save())
  @ms = 0
}

// The wider range reads a count high at 8 mV, and a count low at 23 mV.
fn Meter.run_small_cycles(edit self) {
  for cycle in 0..400 {
    expect 19.97 <= @measure(20.0, 10) <= 20.03
    (volts, error) = [(0.008, 1.0), (0.023, -1.0)][cycle % 2]
    @true_zeros[1] = error
    _ = @measure(volts, 30)
    @true_zeros[1] = 0.0
  }
}

test "small signals don't undo a match after a restart" {
  var meters = [Meter.new(two_ranges(), usual), Meter.new(two_ranges(), usual)]
  for i, edit meter in meters {
    for _ in 0..5 { _ = meter.cycle(2.5) }
    for _ in 0..2 {
      if i == 1 { meter.restart() }
      meter.run_small_cycles()
    }
  }

  expect meters[1].selector.calibrations() == meters[0].selector.calibrations()
}

fn calibrated() -> Meter {
  var meter = Meter.new(two_ranges(), usual)
  meter.true_scales[1] = 0.00101
  for _ in 0..5 { _ = meter.cycle(2.5) }
  meter
}

test "a run that starts from a file reads as the last one did"
    with Fs, Disk, FileInfo, FileControl = FakeDisk.new() {
  var meter = calibrated()
  before = meter.measure(20.0, 10)
  expect before.is_near(19.901, 0.0005)
  io.save("learned.bin", meter.selector.save())

  meter.selector = Selector.resume(two_ranges(5ms), Settings { hold: 1s }, io.read("learned.bin"))
  expect meter.selector.requested == 1
  meter.ms = each(0, -1_000_000, 1_000_000)
  for _ in 0..5 { expect meter.read(_seconds => 20.0).status == :settling }
  expect meter.measure(20.0, 1) == before
}

test "a save is refused if the ranges differ in number, scales, zeros or tolerances" {
  var ranges = two_ranges()
  match each(0..6) {
    0 => ranges = three_ranges()
    1 => ranges = ranges_of([0.0001])
    2 => ranges[1].scale = 0.002
    3 => ranges[0].zero = 0.5
    4 => ranges[1].scale_tolerance = 0.03
    else => ranges[0].zero_tolerance = 3.0
  }

  expect Selector.resume(ranges, usual, calibrated().selector.save()) fails :other_ranges
}

test "a save resumes with other limits and noise, so long as a new selector would accept them" {
  saved = calibrated().selector.save()
  var ranges =
    two_ranges().map(range => Range { ..range, low_limit: -1, high_limit: 4095, noise: 3.0 })
  expect Selector.resume(ranges, usual, saved).save() == saved
  ranges[0].low_limit = 4095
  expect Selector.resume(ranges, usual, saved) fails :no_room_between_limits(0)
}

test "a save is refused if it's cut short anywhere, added to, or has any bit changed" {
  saved = calibrated().selector.save()
  expect Selector.resume(two_ranges(), usual, saved + [0]) fails :unreadable
  for at in 0..saved.size {
    expect Selector.resume(two_ranges(), usual, saved[..at]) fails :unreadable
    for bit in 0..8 {
      var damaged = copy saved
      damaged[at] ^= 1 << bit
      expect Selector.resume(two_ranges(), usual, damaged) fails :unreadable
    }
  }
}

test "a selector that's saved before any reading resumes as a new one" {
  resumed = Selector.resume(two_ranges(), usual, Selector.new(two_ranges(), usual).save())
  expect resumed.requested == 1
  expect resumed.calibrations()
    == two_ranges().map(range => Calibration { scale: range.scale, zero: 0.0, comparisons: 0 })
}

test "a refused save says why, unless the ranges themselves are refused" {
  (ranges, saved, message): (List<Range>, List<u8>, Str) = each(
    (
      three_ranges(),
      Selector.new(two_ranges(), usual).save(),
      "what was saved is for ranges that differ in number, scales, zeros or tolerances",
    ),
    (two_ranges(), [], "what was saved is damaged, or isn't from a selector"),
  )

  var refusal = ""
  _ = Selector.resume(ranges, usual, saved) catch e { refusal = "{e}" }
  expect refusal == message
  expect Selector.resume(two_ranges().reversed(), usual, saved) fails :not_wider_than_previous(1)
}

test "no comparison spans a restart" {
  (restarts, value, count) = each((false, "2.4875", 1), (true, "2.5000", 0))
  var selector = Selector.new(two_ranges(), usual)
  selector.switched(1, 0s)
  hold_at(edit selector, 2475, 0, 9)
  if restarts {
    selector = Selector.resume(two_ranges(), usual, selector.save())
  }

  selector.switched(0, 10ms)
  hold_at(edit selector, 25_000, 10, 18)
  expect selector.read(25_000, 19ms).value.to_fixed(4) == value
  expect comparisons_of(selector) == [count, count]
}

const levels = [2.5, 0.008, 0.0234, 0.24, -2.0, 25.0, 0.0]

type Level = Int where 0 <= it < levels.size
type Position = Int where 0 <= it < 3

// A stray's signal steps as it narrows. Its size and a drift's are in hundredths of a percent.
type Event = visit(Level) | stray(Level, i8) | drift(Position, i8)

// Each visit begins with a clip, so that no comparison reaches back to the one before.
fn Meter.undergo(edit self, event: Event) {
  (level, step) = match event {
    :visit(level) => (level, 0.0)
    :stray(level, size) => (level, F64(size) / 10_000.0)
    :drift(range, size) => {
      @true_scales[range] = @described[range].scale * (1.0 + F64(size) / 10_000.0)
      return
    }
  }

  @switch_to(2)
  _ = @run_to_ms(@ms + 2, _seconds => 1000.0)
  _ = @measure(levels[level], 11)
  _ = @run_to_ms(@ms + 30, _seconds => levels[level] * (1.0 + step))
}

test "restarts never change what has been learned, or what is learned next" (
  events: List<(Event, Bool)>,
  is_noisy: Bool,
  is_smooth: Bool,
  is_tight: Bool,
) {
  var ranges = three_ranges()
  if is_tight { ranges[0].scale_tolerance = 0.002 }
  var unbroken =
    Meter.new(ranges, Settings { ..usual, is_smooth }, if is_noisy { 0.7 } else { 0.0 })
  var restarted = copy unbroken
  for _ in 0..3 {
    for (event, keeps_running) in events {
      unbroken.undergo(event)
      restarted.undergo(event)
      if not keeps_running { restarted.restart() }
      expect restarted.selector.calibrations() == unbroken.selector.calibrations()
    }
  }
}
