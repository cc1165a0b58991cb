// Holds a signal still on lists with all sorts of bottoms, and watches for the switching to end.

import autorange { Range, Reading, Selector, Settings }
import random
import ./fixtures { ranges_of }
import ./voltmeter { Meter }

// Each is a zero and a low limit.
const bottoms = [
  (0.0, 0),
  (0.0, 0),
  (0.0, 40),
  (0.0, 8),
  (16.0, 0),
  (2.0, 0),
  (0.0, -1),
  (0.0, -200),
]

fn any_range(edit rng: random.Rng, scale: F64) -> Range {
  (zero, low_limit) = bottoms[rng.below(bottoms.size)]
  Range {
    scale,
    zero,
    low_limit,
    high_limit: [127, 4095][rng.below(2)],
    settling: 0s,
    zero_tolerance: [2.0, 0.0, 6.0][rng.below(3)],
  }
}

// The hardware is as described, or has each range at either end of each tolerance.
fn raw_of(signal: F64, range: Range, is_exact: Bool, edit rng: random.Rng) -> Int {
  errors = List.filled_by(2, _ => if is_exact { 0.0 } else { [-1.0, 1.0][rng.below(2)] })
  scale = range.scale * (1.0 + errors[0] * range.scale_tolerance)
  counts = signal / scale + range.zero + errors[1] * range.zero_tolerance
  counts.round().to_int_clamped(range.low_limit, range.high_limit)
}

// Each range always gives the same reading, so a signal that comes back to one never rests.
fn comes_to_rest(take selector: Selector, raws: [Int], start: Int) -> Bool {
  var range = start
  for visit in 0..raws.size {
    selector.switched(range, visit * 1h)
    for second in 1..=2 { _ = selector.read(raws[range], visit * 1h + second * 1s) }
    range = selector.requested else return true
  }

  false
}

test "on any list that's accepted, a signal that never changes comes to rest" (seed: u32) {
  var rng = random.new(seed)
  for _ in 0..200 {
    var ranges = List<Range>()
    for _ in 0..3 + rng.below(3) {
      scale = (ranges.last()?.scale else 1.0) * [1.5, 4.0, 16.0][rng.below(3)]
      ranges.push(any_range(edit rng, scale))
    }

    settings = Settings {
      hold: 1s,
      headroom: [0.1, 0.0][rng.below(2)],
      widening: if rng.chance(0.5) { :next } else { :widest },
      is_never_negative: rng.chance(0.5),
      widen_at: if rng.chance(0.25) { 0.8 } else { none },
    }

    selector = Selector.new(ranges, settings) catch _ { continue }
    for _ in 0..20 {
      size = (10_000.0.pow(rng.float()) - 1.0).floor()
      signal = if settings.is_never_negative or rng.chance(0.7) { size } else { -size }
      is_exact = rng.chance(0.5)
      raws = ranges.map(range => raw_of(signal, range, is_exact, edit rng))
      for start in 0..ranges.size { expect comes_to_rest(selector, raws, start) }
    }
  }
}

fn one_sided(scale: F64, low_limit: Int = 0) -> Range {
  Range { scale, low_limit, high_limit: 4095, settling: 0s }
}

// The widest range's tighter zero lets it tell the first one's bottom from its own.
test "darkness can go round without the never-negative setting" {
  ranges = [one_sided(1.0, 40), one_sided(16.0), Range { ..one_sided(32.0), zero_tolerance: 0.0 }]
  expect Selector.new(ranges, Settings { hold: 1s }) fails :never_at_rest(0)
}

// The two widest ranges find no room for a signal of 40 on the first, and it clips on the second.
test "a faint signal can go round where darkness comes to rest" {
  ranges = [
    Range { ..one_sided(0.5), high_limit: 110 },
    one_sided(1.0, 40),
    Range { ..one_sided(2.0), zero_tolerance: 20.0 },
    Range { ..one_sided(4.0), zero: 16.0 },
  ]

  settings = Settings { hold: 1s, is_never_negative: true }
  expect Selector.new(ranges, settings) fails :never_at_rest(1)
}

// The README gives this among the limits.
test "a signal that only the finer range can read stays clipped, unless the wider is one-sided" {
  var ranges = ranges_of([1.0, 10.0], low_limit: 0, high_limit: 4095)
  ranges[0].zero = 2048.0
  ranges[1].zero = each(16.0, 0.0)
  var meter = Meter.new(ranges)
  last = meter.hold(-500.0, 5001)
  expect meter.selector.requested is none
  if ranges[1].zero == 0.0 {
    expect last == Reading { value: -500.0, status: :valid, range: 0 }
  } else {
    expect last.status == :clipped and last.range == 1
  }
}
