// Gives a voltmeter signals that step during a switch, and hardware that really changes.

import autorange { Settings }
import ./fixtures { ranges_of, two_ranges }
import ./voltmeter { Meter }

fn after_five_cycles() -> Meter {
  var meter = Meter.new(two_ranges(), Settings { hold: 10ms })
  for _ in 0..5 { _ = meter.cycle(2.5) }
  meter
}

test "two strays that disagree are both ignored" {
  var meter = after_five_cycles()
  for stepped in [2.525, 2.475] {
    _ = meter.measure(20.0, 10)
    _ = meter.measure(2.5, 11)
    _ = meter.measure(stepped, 19)
  }

  expect meter.measure(20.0, 10) == 20.0
}

test "a real change is followed in two cycles" {
  var meter = after_five_cycles()
  meter.true_scales[1] = 0.00101
  for _ in 0..2 { _ = meter.cycle(2.5) }
  expect meter.apart() <= 0.0005
}

// Narrows to a range by hand, at a level in its own counts, which steps by a share during the
// switch. A clip then keeps the next switch from being compared.
fn Meter.compare(edit self, finer: Size, counts: F64, step: F64 = 0.0) {
  volts = counts * 0.0001 * 10.0.powi(finer)
  @switch_to(finer + 1)
  _ = @measure(volts, 10)
  @switch_to(finer)
  _ = @measure(volts * (1.0 + step), 10)
  _ = @read(_seconds => 1e9)
}

// Each range is ten times as wide as the last, and is compared with it five times at each level.
fn matched(range_count: Size, levels: [F64] = [25_000.0]) -> Meter {
  ranges = ranges_of(List.filled_by(range_count, i => 0.0001 * 10.0.powi(i)))
  var meter = Meter.new(ranges, Settings { hold: 1h })
  for finer in 0..range_count - 1 {
    for turn in 0..5 * levels.size { meter.compare(finer, levels[turn % levels.size]) }
  }

  meter
}

test "a stray on one pair of ranges doesn't let in a lone one on another" {
  var meter = matched(3)
  meter.compare(0, 25_000.0, step: 0.01)
  for _ in 0..1000 { meter.compare(0, 25_000.0) }
  meter.compare(1, 25_000.0, step: 0.008)
  expect meter.measure(200.0, 10) == 200.0
}

// No two of these steps agree, and each of these levels is large enough to check the others.
const steps = [0.0, 0.005, -0.005, 0.01, -0.01, 0.02, -0.02]
const large_levels = [25_000.0, 15_000.0, -20_000.0]

type Pair = Int where 0 <= it < 3
type StepChoice = Int where 0 <= it < steps.size
type LevelChoice = Int where 0 <= it < large_levels.size

test "no strays move a perfect meter, unless two running on one pair agree" (
  trials: List<(Pair, LevelChoice, StepChoice)>,
) {
  var meter = matched(4, large_levels), last_steps = [0.0; 3]
  for (finer, level, choice) in trials {
    step = if steps[choice] == last_steps[finer] { 0.0 } else { steps[choice] }
    meter.compare(finer, large_levels[level], step)
    last_steps[finer] = step
    expect meter.apart() == 0.0
  }
}

test "a real change in one pair doesn't let in a lone stray on two other ranges" {
  var meter = matched(4)
  meter.true_scales[0] *= 1.01
  for _ in 0..5 { meter.compare(0, 25_000.0) }
  learned = copy meter.selector.calibrations()
  meter.compare(2, 25_000.0, step: each(0.003, -0.008))
  expect meter.seam(0, 25_000.0) <= 1.0 and meter.selector.calibrations() == learned
}

// The step between a range and the next at a level of the finer, in counts of the wider.
fn Meter.seam(self, finer: Size, counts: F64) -> F64 {
  volts = counts * @true_scales[finer]
  values = [finer, finer + 1].map(range => {
    learned = @selector.calibrations()[range]
    (volts / @true_scales[range] + @true_zeros[range] - learned.zero) * learned.scale
  })

  (values[1] - values[0]).abs() / @true_scales[finer + 1]
}

test "a real change of scale is followed by its second comparison, whatever the levels" {
  var meter = matched(2, large_levels)
  meter.true_scales[1] *= each(0.99, 0.997, 1.003, 1.01)
  levels = [each(25_000.0, 10_000.0), each(25_000.0, 10_000.0, -20_000.0)]
  for level in levels { meter.compare(0, level) }
  expect meter.seam(0, levels[1]) <= 1.0
}

test "a real change of scale in every range at once is followed" {
  var meter = matched(4)
  for i, edit scale in meter.true_scales { scale *= [1.0, 1.008, 1.002, 0.995][i] }
  order: [Size; 3] = [2, 1, 0]
  for turn in 0..6 { meter.compare(order[turn % 3], 25_000.0) }
  for finer in order { expect meter.seam(finer, 25_000.0) <= 1.0 }
}

// Its steps aren't the same share of each signal, and there may be none at one of the levels.
test "a real change of zero is followed, with a change of scale or without" {
  var ranges = two_ranges()
  ranges[1].zero_tolerance = 10.0
  var meter = Meter.new(ranges, Settings { hold: 1h }, noise: each(0.0, 0.7))
  levels = [25_000.0, each(0.0, 9000.0, 15_000.0, -25_000.0)]
  for turn in 0..100 { meter.compare(0, levels[turn % 2]) }
  meter.true_zeros[1] = each(5.0, -9.0)
  meter.true_scales[1] *= each(1.0, 1.002, 0.995)
  for turn in 0..20 { meter.compare(0, levels[turn % 2]) }
  for level in levels { expect meter.seam(0, level) <= 2.0 }
}
