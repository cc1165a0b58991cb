// Compares two runs of a smooth signal, by following each one's line to a time between them.
//
// An even bend leaves both lines equally far from the signal there, so it cancels out. And each
// range's movement is in its own counts, so it doesn't depend on the scales that are in question.

part of steady

// A line that's followed magnifies the small differences of large readings. Counting from the first
// one keeps floats from losing them.
fn Line.to_follow(run: [Observation]) -> Line? { Line.through(run, origin: try run.first()?.raw) }

fn Line.difference(self, point: Point) -> F64 { point.counts - @slope * point.seconds }

// Whether a run's differences from its line span no more than its range's noise.
fn is_straight(run: [Observation], range: Range) -> Bool {
  line = Line.to_follow(run) else return false
  var lowest = 0.0, highest = 0.0, furthest = 0.0
  for point in line.points {
    lowest = min(lowest, line.difference(point))
    highest = max(highest, line.difference(point))
    furthest = max(furthest, point.counts.abs())
  }

  // Readings are whole numbers, so a tie does happen, and floats mustn't decide it.
  highest - lowest <= range.noise + 1e-13 * furthest
}

// The variance of the readings around the line, in counts. Any two are on a line, so there it's
// taken from the description.
fn Line.scatter(self, range: Range) -> F64 {
  if @points.size <= 2 { return (range.noise / 4.0).powi(2) }
  @points.sum(point => @difference(point).powi(2)) / F64(@points.size - 2)
}

// A bend that reverses leaves two runs with the same slope, though the signal was steeper between
// them. This is the share of its movement that a sine wave hides, if its period is eight gaps. The
// README asks for ten, which leaves room for noise.
const max_hidden_share = 0.055

// The most counts that such a bend could add across a gap. It would also curve this run, so it's no
// more than the differences from the line could hide. Those count twice, since noise may cancel
// them.
fn Line.hidden_bend(self, gap: F64) -> F64 {
  by_speed = max_hidden_share * (@slope * gap).abs()

  // This is how much of a parabola no line could take up. With two times, a line takes it all.
  size = F64(@points.size)
  curve_squares = @points.sum(point => point.seconds.powi(4))
    - @points.sum(point => point.seconds.powi(3)).powi(2) / @time_squares
    - @time_squares.powi(2) / size
  if curve_squares <= 1e-9 * @time_squares.powi(2) { return by_speed }

  squares = @points.sum(point => @difference(point).powi(2) + rounding_variance)
  min(by_speed, 2.0 * gap * gap / 3.0 * (squares / curve_squares).sqrt())
}

// Where a run leads, and how much the errors in its readings matter there.
data Projection {
  level: Level,
  // These are in common units, and mean what they do in a Comparison and its Lines.
  variance: F64,
  leverage: F64,
}

// Follows the line for some seconds from the middle of its run.
fn Line.project(self, seconds: F64, range: Range) -> Projection {
  size = F64(@points.size)
  var travel = 0.0, squares = 0.0, total_weight = 0.0
  for point in @points {
    weight = seconds * point.seconds / @time_squares
    travel += weight * point.counts
    squares += weight * weight
    total_weight += (1.0 / size + weight).abs()
  }

  scatter = @scatter(range)
  variance = scatter / size + rounding_variance + (scatter + rounding_variance) * squares
  Projection {
    level: Level { range: @range, raw: @mean_raw + travel },
    variance: variance * range.scale * range.scale,
    leverage: (total_weight - 1.0) * range.scale,
  }
}

fn compare_lines(
  before: Line,
  after: Line,
  old_range: Range,
  new_range: Range,
  is_noisy: Bool,
) -> Comparison {
  claim result.before.range == before.range and result.after.range == after.range

  is_narrowing = before.range > after.range
  (finer, fine) = if is_narrowing { (after, new_range) } else { (before, old_range) }
  (wider, wide) = if is_narrowing { (before, old_range) } else { (after, new_range) }
  gap = finer.seconds_to(wider)
  (on_finer, on_wider) = (finer.project(gap / 2.0, fine), wider.project(-gap / 2.0, wide))

  movement = (on_finer.level.raw - finer.mean_raw) * fine.scale
    - (on_wider.level.raw - wider.mean_raw) * wide.scale
  (first, second) = if is_narrowing { (on_wider, on_finer) } else { (on_finer, on_wider) }
  Comparison {
    before: first.level,
    after: second.level,
    variance: first.variance + second.variance,
    is_noisy,
    scatter: wider.scatter(wide),
    kind: :lines(Lines {
      travel: first.level.raw - before.mean_raw,
      allowed_bend: finer.slope * gap * fine.scale - movement,
      hidden_bend: finer.hidden_bend(gap) * fine.scale,
      leverage: first.leverage + second.leverage,
    }),
  }
}
