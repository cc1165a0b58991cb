// Stops a voltmeter, and starts a new run from what it had learned.

import autorange { Range, Selector, Settings }
import ./voltmeter { Meter, two_ranges }

const usual = Settings { hold: 10ms }

// Keeps what was learned as the README says to.
fn Meter.restart(edit self, ranges: [Range] = two_ranges()) {
  learned = @selector.calibrations()
  kept = List.filled_by(ranges.size, i => Range {
    ..ranges[i],
    scale: learned[i].scale,
    zero: learned[i].zero,
  })

  @selector = Selector.new(kept, @selector.settings)
  @ms = 0
}

// The wider range reads a count high at 8 mV, and a count low at 23 mV.
fn Meter.run_small_cycles(edit self) {
  for cycle in 0..400 {
    expect 19.97 <= @hold(20.0, 10) <= 20.03
    (volts, error) = [(0.008, 1.0), (0.023, -1.0)][cycle % 2]
    @true_zeros[1] = error
    _ = @hold(volts, 30)
    @true_zeros[1] = 0.0
  }
}

test "small signals don't undo a match after a restart" {
  var meters = [Meter.new(two_ranges(), usual), Meter.new(two_ranges(), usual)]
  for i, edit meter in meters {
    for _ in 0..5 { _ = meter.cycle(2.5) }
    for _ in 0..2 {
      if i == 1 { meter.restart() }
      meter.run_small_cycles()
    }
  }

  expect meters[1].selector.calibrations() == meters[0].selector.calibrations()
}
