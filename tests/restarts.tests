// Stops a voltmeter, and starts a new run from what it had learned.

import autorange { Range, Selector, Settings }
import ./voltmeter { Meter, ranges_of, two_ranges }

const usual = Settings { hold: 10ms }

// Keeps what was learned as the README says to.
fn Meter.restart(edit self, ranges: [Range] = two_ranges()) {
  learned = @selector.calibrations()
  kept = List.filled_by(ranges.size, i => Range {
    ..ranges[i],
    scale: learned[i].scale,
    zero: learned[i].zero,
  })

  @selector = Selector.new(kept, @selector.settings)
  @ms = 0
}

// The wider range reads a count high at 8 mV, and a count low at 23 mV.
fn Meter.run_small_cycles(edit self) {
  for cycle in 0..400 {
    expect 19.97 <= @hold(20.0, 10) <= 20.03
    (volts, error) = [(0.008, 1.0), (0.023, -1.0)][cycle % 2]
    @true_zeros[1] = error
    _ = @hold(volts, 30)
    @true_zeros[1] = 0.0
  }
}

test "small signals don't undo a match after a restart" {
  var meters = [Meter.new(two_ranges(), usual), Meter.new(two_ranges(), usual)]
  for i, edit meter in meters {
    for _ in 0..5 { _ = meter.cycle(2.5) }
    for _ in 0..2 {
      if i == 1 { meter.restart() }
      meter.run_small_cycles()
    }
  }

  expect meters[1].selector.calibrations() == meters[0].selector.calibrations()
}

const levels = [2.5, 0.008, 0.0234, 0.24, -2.0, 25.0, 0.0]

type Level = Int where 0 <= it < levels.size
type Position = Int where 0 <= it < 3

// A stray's signal steps as it narrows. Its size and a drift's are in hundredths of a percent.
type Event = visit(Level) | stray(Level, i8) | drift(Position, i8)

// Each visit begins with a clip, so that no comparison reaches back to the one before.
fn Meter.undergo(edit self, event: Event, ranges: [Range]) {
  (level, step) = match event {
    :visit(level) => (level, 0.0)
    :stray(level, size) => (level, F64(size) / 10_000.0)
    :drift(range, size) => {
      @true_scales[range] = ranges[range].scale * (1.0 + F64(size) / 10_000.0)
      return
    }
  }

  @switch_to(2)
  _ = @run_to(@ms + 2, _seconds => 1000.0)
  _ = @hold(levels[level], 11)
  _ = @run_to(@ms + 30, _seconds => levels[level] * (1.0 + step))
}

test "restarts never change what has been learned, or what is learned next" (
  events: List<(Event, Bool)>,
  is_noisy: Bool,
  is_smooth: Bool,
  is_tight: Bool,
) {
  var ranges = ranges_of([0.0001, 0.001, 0.01])
  if is_tight { ranges[0].scale_tolerance = 0.002 }
  var unbroken =
    Meter.new(ranges, Settings { ..usual, is_smooth }, if is_noisy { 0.7 } else { 0.0 })
  var restarted = copy unbroken
  for _ in 0..3 {
    for (event, keeps_running) in events {
      unbroken.undergo(event, ranges)
      restarted.undergo(event, ranges)
      if not keeps_running { restarted.restart(ranges) }
      expect restarted.selector.calibrations() == unbroken.selector.calibrations()
    }
  }
}
