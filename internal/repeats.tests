import ./comparison { Comparison }
import ./learning { Learner }
import ../tests/fixtures { ranges_of }

const ten_to_one = ranges_of([1.0, 10.0], 0s)

// The wider range's reading is too high by `error`, in its own counts.
fn at(signal: F64, error: F64 = 0.0) -> Comparison {
  Comparison {
    before: Level { range: 1, raw: signal / 10.0 + error },
    after: Level { range: 0, raw: signal },
    variance: 101.0 / 12.0,
  }
}

// Passes in a comparison a number of times, and returns how many of them weren't repeats.
fn Learner.offer(edit self, comparison: Comparison, times: Int = 1) -> Int {
  var admitted = 0
  for _ in 0..times {
    verdict = @consider(comparison, [], ten_to_one)
    expect verdict is not :biased | :bent
    if verdict != :repeat { admitted += 1 }
  }

  admitted
}

test "a quiet level counts once, and so does any that's within half a count of it" {
  var learner = Learner.new(ten_to_one)
  expect learner.offer(at(1234.0, -0.4), 100) == 1
  expect learner.offer(at(each(1229.0, 1239.0))) == 0
  expect learner.offer(at(each(1228.0, 1240.0)), 100) == 1
}

test "a level is the same one whichever way the switch goes" {
  var learner = Learner.new(ten_to_one)
  narrowing = at(1234.0)
  expect learner.offer(narrowing) == 1
  expect learner.offer(Comparison { ..narrowing, before: narrowing.after, after: narrowing.before })
    == 0
}

test "every comparison counts if noise varies the rounding, even one whose own run is quiet" {
  var learner = Learner.new(ten_to_one)
  expect learner.offer(Comparison { ..at(1234.0), scatter: 0.5 }, 100) == 100
  expect learner.offer(at(1234.0)) == 1
  expect learner.offer(at(1234.0), 100) < 100
}

test "a change at a quiet level is followed until rounding explains what's left" {
  (error, times) = each((0.7, 100), (2.0, 5), (20.0, 10))
  var learner = Learner.new(ten_to_one)
  _ = learner.offer(at(25_000.0), 100)
  changed = at(25_000.0, error * each(1.0, -1.0))
  _ = learner.offer(changed, times)
  expect learner.mismatch_at(changed).abs() <= 5.5
}

test "a level counts again if its first comparison was weak or was ignored" {
  var learner = Learner.new(ten_to_one)
  _ = learner.offer(each(Comparison { ..at(25_000.0), variance: 1e9 }, at(25_000.0, 1000.0)))
  expect learner.offer(at(25_000.0), 100) == 1
}

test "lone stray comparisons are still ignored, with only repeats between them" {
  var learner = Learner.new(ten_to_one)
  for _ in 0..20 {
    _ = learner.offer(at(25_000.0), 3)
    _ = learner.offer(at(25_000.0, 10.0))
  }

  expect learner.calibrations.map(calibration => calibration.scale) == [1.0, 10.0]
}

test "the level that's forgotten is the one that was compared longest ago" {
  var learner = Learner.new(ten_to_one)
  for i in 0..max_visits { _ = learner.offer(at(100.0 * F64(i))) }
  expect learner.offer(at(0.0)) == 0
  expect learner.offer(at(-100.0)) == 1
  expect learner.offer(at(0.0)) == 0 and learner.offer(at(100.0)) == 1
}
