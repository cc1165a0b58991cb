import ../tests/fixtures { ranges_of }
import ./comparison { Level }
import ./learning { Learner }

// From the widest range, readings of up to 25 fit the first, 283 the second and 2,858 the third.
fn four_ranges() -> List<Range> { ranges_of([1.0, 10.0, 100.0, 1000.0], 0s) }

// The level is in counts of the widest range, whose own reading is out by `error`.
fn from_widest(to: Size, level: F64, error: F64 = 0.0) -> Comparison {
  Comparison {
    before: Level { range: 3, raw: level + error },
    after: Level { range: to, raw: level * 1000.0 / four_ranges()[to].scale },
    variance: 1e5,
    is_noisy: true,
  }
}

fn is_left_out(comparison: Comparison, ranges: [Range] = four_ranges()) -> Bool {
  is_biased(comparison, Learner.new(ranges).calibrations, ranges, FitSettings { headroom: 0.1 })
}

test "within half the noise of a range's edge, going to it or to the next one is biased" {
  (to, sign) = (Size(each(0, 1)), each(1.0, -1.0))
  expect is_left_out(from_widest(to, sign * each(22.0, 29.0), error: each(-3.9, 3.9)))
  expect not is_left_out(from_widest(to, sign * each(0.0, 21.0, 30.0)))
}

test "a comparison is biased at an edge that's all around zero, and narrower than the noise" {
  var ranges = four_ranges()
  ranges[0] = Range { ..ranges[0], low_limit: -4000, high_limit: 4000 }  // Only 0 fits.
  zero = each(0.0, 500.0)
  ranges[3].zero = zero
  expect is_left_out(from_widest(1, each(-2.0, 0.0, 2.0), error: zero), ranges)
}

test "with marks, the edge of fitting a range is where the signal would reach them" {
  (ranges, fit) = (four_ranges(), FitSettings { headroom: 0.1, widen_at: 0.5 })
  (level, is_edge) = each((140.0, true), (283.0, false))
  expect is_biased(from_widest(1, level), Learner.new(ranges).calibrations, ranges, fit) == is_edge
}

test "the edge of the next finer range is always learned from" {
  expect not is_left_out(from_widest(2, each(2855.0, 2858.0, 2861.0)))
}

test "a comparison is kept if it's quiet, widens, or shows more than noise could" {
  on_edge = from_widest(1, 25.0)
  expect not is_left_out(Comparison { ..on_edge, is_noisy: false })
  expect not is_left_out(Comparison { ..on_edge, before: on_edge.after, after: on_edge.before })
  expect not is_left_out(from_widest(1, 283.0, error: each(-4.1, 4.1)))
}

// The top mark is at 16,383.5 counts, and the wider range's reading is out by `error`.
fn is_left_out_widening(level: F64, error: F64 = 0.0, is_noisy: Bool = true) -> Bool {
  comparison = Comparison {
    before: Level { range: 0, raw: level },
    after: Level { range: 1, raw: level / 10.0 + error },
    variance: 16.0,
    is_noisy,
  }

  fit = FitSettings { headroom: 0.1, widen_at: 0.5 }
  is_biased(comparison, Learner.new(four_ranges()).calibrations, four_ranges(), fit)
}

test "widening from within the noise of a mark is biased, unless it's quiet or shows more" {
  sign = each(1.0, -1.0)
  expect is_left_out_widening(sign * each(16_376.0, 16_391.0), error: each(-3.9, 3.9))
  expect not is_left_out_widening(sign * each(16_375.0, 16_393.0))
  expect not is_left_out_widening(sign * 16_383.0, error: each(-4.1, 4.1))
  expect not is_left_out_widening(sign * 16_383.0, is_noisy: false)
}
