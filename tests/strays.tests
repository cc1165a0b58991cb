// Gives a voltmeter signals that step during a switch, and hardware that really changes.

import autorange { Settings }
import ./voltmeter { Meter, ranges_of, two_ranges }

fn after_five_cycles() -> Meter {
  var meter = Meter.new(two_ranges(), Settings { hold: 10ms })
  for _ in 0..5 { _ = meter.cycle(2.5) }
  meter
}

test "two strays that disagree are both ignored" {
  var meter = after_five_cycles()
  for stepped in [2.525, 2.475] {
    _ = meter.hold(20.0, 10)
    _ = meter.hold(2.5, 11)
    _ = meter.hold(stepped, 19)
  }

  expect meter.hold(20.0, 10) == 20.0
}

test "a real change is followed in two cycles" {
  var meter = after_five_cycles()
  meter.true_scales[1] = 0.00101
  for _ in 0..2 { _ = meter.cycle(2.5) }
  expect meter.apart() <= 0.0005
}

// Narrows to a range by hand, at a level in its own counts, which steps by a share during the
// switch. A clip then keeps the next switch from being compared.
fn Meter.compare(edit self, finer: Size, counts: F64, step: F64 = 0.0) {
  volts = counts * 0.0001 * 10.0.powi(finer)
  @switch_to(finer + 1)
  _ = @hold(volts, 10)
  @switch_to(finer)
  _ = @hold(volts * (1.0 + step), 10)
  _ = @read(_seconds => 1e9)
}

// Each range is ten times as wide as the last, and is compared with it five times at each level.
fn matched(range_count: Size, levels: [F64] = [25_000.0]) -> Meter {
  ranges = ranges_of(List.filled_by(range_count, i => 0.0001 * 10.0.powi(i)))
  var meter = Meter.new(ranges, Settings { hold: 1h })
  for finer in 0..range_count - 1 {
    for turn in 0..5 * levels.size { meter.compare(finer, levels[turn % levels.size]) }
  }

  meter
}

test "a stray on one pair of ranges doesn't let in a lone one on another" {
  var meter = matched(3)
  meter.compare(0, 25_000.0, step: 0.01)
  for _ in 0..1000 { meter.compare(0, 25_000.0) }
  meter.compare(1, 25_000.0, step: 0.008)
  expect meter.hold(200.0, 10) == 200.0
}
